// What the tools, the switches and the slider are set to. None of it is saved.
import ../lake { Depth, max_depth }
import ../tool { Tool }

pub type Percent = Int where 10 <= it <= 100

pub var tool = Tool.thread
pub var is_mirrored = true
pub var dip_percent: Percent = 100
pub var is_hurried = false

// This takes the place of the tool's own hint, until the next stroke or change of tool.
var salt_hint: Text? = none

pub live hint = @salt_hint else Text(@tool.hint)
pub live dip_depth = Depth(max_depth * @dip_percent / 100)

pub fn pick(choice: Tool) {
  if choice != @tool { @salt_hint = none }
  @tool = choice
}

pub fn set_salt_hint(words: Text?) { @salt_hint = words }

pub fn toggle_mirror() { @is_mirrored = not @is_mirrored }

pub fn set_dip(percent: Percent) { @dip_percent = percent }

pub fn toggle_hurry() { @is_hurried = not @is_hurried }
