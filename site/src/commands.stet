// The keyboard's shortcuts.
import widgets/shortcuts { Command }
import ./studio
import ./studio/controls
import ./tool { Tool }

pub type Action = pick(Tool) | mirror | dip | hurry | undo | redo | abandon

pub const all: List<Command<Action>> = [
  Command { id: :pick(:thread), label: "Thread", keys: "t" },
  Command { id: :pick(:drape), label: "Drape", keys: "d" },
  Command { id: :pick(:wax), label: "Wax", keys: "w" },
  Command { id: :pick(:snip), label: "Snip", keys: "s" },
  Command { id: :pick(:sponge), label: "Sponge", keys: "e" },
  Command { id: :mirror, label: "Mirror", keys: "m" },
  Command { id: :dip, label: "Lower or lift", keys: "l" },
  Command { id: :hurry, label: "Hurry", keys: "h" },
  Command { id: :abandon, label: "Cancel a stroke", keys: "escape" },
  Command { id: :undo, label: "Undo", keys: "mod+z" },
  Command { id: :redo, label: "Redo", keys: "mod+shift+z" },
]

pub fn run(chosen: Action) {
  match chosen {
    :pick(tool) => controls.pick(tool)
    :mirror => controls.toggle_mirror()
    :dip => studio.lower_or_lift()
    :hurry => controls.toggle_hurry()
    :undo => studio.undo()
    :redo => studio.redo()
    :abandon => studio.abandon_gesture()
  }
}
