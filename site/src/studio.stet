// The page's state, and everything that a person can do to it.
import random { Rng }
import extra/undo { History }
import ./dress { Scrap }
import ./grid { Point }
import ./handwork { Gesture, Tool, hint_on_salt }
import ./keepsake { Keepsake }
import ./name { Name }
import ./sketch { Sketch }
import ./lake { Depth, Lake, max_depth }
import ./outlook { Outlook }
import ./studio/saving { Edit }
import ./winch { Phase, Winch }

// The lake waits while the dress rises, or salt that stuck on the way up could bring down a piece
// that was safe when the lift began.
table ticks_per_second(phase: Phase, is_fast: Bool, is_paused: Bool) -> F64 {
  _        | _    | true => 0.0
  :rising  | _    | _    => 0.0
  :lowered | true | _    => 240.0
  _        | _    | _    => 60.0
}

// How long the salt waits, each time that the notice says that the threads are near their limit.
const time_to_act = 3s

pub type Percent = Int where 10 <= it <= 100

pub var lake = fresh_lake(saving.drawing)
pub var winch = Winch()
pub var dip_percent: Percent = 100
pub var is_hurried = false
pub var tool = Tool.thread
pub var is_mirrored = true
pub var gesture: Gesture? = none

// This takes the place of the tool's own hint, until the next stroke or change of tool.
var salt_hint: Text? = none

// This takes too long to work out in every frame, so it's renewed after each change that a person
// makes, and a few times a second in the water.
pub var outlook = Outlook.of(@lake, max_depth)
var just_fell = 0
var unshown_scraps: List<Scrap> = []

// Each step is a whole lake, so going back can't gain or lose a speck.
data Step { lake: Lake, drawing: Sketch }

var history = History<Step>.new(max_steps: 40)

pub live is_dry = @winch.phase == :hanging
pub live can_undo = @is_dry and @history.can_undo()
pub live can_redo = @is_dry and @history.can_redo()
pub live can_rinse = @is_dry and @lake.dress.salt + @lake.fallen > 0
pub live can_keep = @is_dry and (@outlook.has_thread or @lake.dress.salt > 0)
pub live hint = @salt_hint else Text(@tool.hint)
pub live status = @outlook.describe(@lake, @winch.phase, @just_fell)
pub live is_near_limit = @winch.phase == :lowered and @outlook.is_near_limit(@lake)
pub live dip_depth = Depth(max_depth * @dip_percent / 100)

fn new_rng() -> Rng { random.new(Random.below(1 << 30)) }

fn fresh_lake(sketch: Sketch) -> Lake {
  var rng = new_rng()
  Lake(sketch.to_dress(), edit rng)
}

pub fn set_dip(percent: Percent) { @dip_percent = percent }

pub fn toggle_hurry() { @is_hurried = not @is_hurried }

pub fn pick(choice: Tool) {
  if choice != @tool { @salt_hint = none }
  @tool = choice
}

pub fn toggle_mirror() { @is_mirrored = not @is_mirrored }

pub fn press(point: Point) {
  release()
  if not @is_dry { return }
  @salt_hint = none
  @gesture = Gesture {
    tool: @tool,
    is_mirrored: @is_mirrored,
    before: @lake,
    start: point,
    tip: point,
  }

  drag(point)
}

pub fn drag(point: Point) {
  if edit @gesture is some(gesture) {
    // A key can pick another tool in the middle of a stroke, and the hint is then that tool's.
    if gesture.tool == @tool and hint_on_salt(@tool) is some(words) and gesture.meets_salt(point) {
      @salt_hint = words
    }

    gesture.move_to(edit @lake, point)
  }
}

// Whatever else changes the dress calls this first, in case the pointer is still down.
pub fn release() {
  finished = @gesture.take() else return
  scraps = finished.finish(edit @lake)
  if @lake.dress == finished.before.dress { return }
  record_edit(:stroke(finished.tool), finished.before)
  show_change(scraps)
}

// A stroke that's made with the keys may still be going when the page is closed.
task release_on_leaving {
  loop {
    await Window.wait_for(["pagehide"])
    release()
  }
}

pub fn abandon_gesture() {
  if @gesture.take() is some(abandoned) { @lake = abandoned.before }
}

pub fn undo() {
  claim never uses Storage.set_file

  retrace(:back)
}

pub fn redo() {
  claim never uses Storage.set_file

  retrace(:forward)
}

type Direction = back | forward

fn retrace(direction: Direction) {
  release()
  if not @is_dry { return }
  var step = Step { lake: @lake, drawing: saving.drawing }
  has_moved = match direction {
    :back => @history.undo(edit step)
    :forward => @history.redo(edit step)
  }

  if not has_moved { return }
  saving.after_undo_or_redo(step.drawing)
  @lake = step.lake
  show_change()
}

fn record_step(take before: Lake) {
  @history.record(Step { lake: before, drawing: saving.drawing })
}

// If saving the edit replaces another tab's drawing, that becomes a step too.
fn record_edit(change: Edit, take before: Lake) {
  record_step(before)
  if saving.after_edit(change, @lake.dress) is some(theirs) {
    @history.record(Step { lake: fresh_lake(theirs), drawing: theirs })
  }
}

// Hangs up another dress, and dissolves all the salt again.
pub fn start_from(sketch: Sketch) { change_dress(fresh_lake(sketch)) }

pub fn hang_up(kept: Keepsake) {
  var rng = new_rng()
  change_dress(kept.to_lake(edit rng))
}

fn change_dress(take next: Lake) {
  release()
  if not @is_dry { return }
  record_edit(:new_dress, replace(edit @lake, next))
  show_change()
}

// A copy of the dress as it is now, if it can be kept.
pub fn keepsake(title: Name) -> Keepsake? {
  release()
  if not @can_keep { return none }
  Keepsake(title, @lake.dress, @lake.fallen) catch _ { panic("a dry dress should hold its salt") }
}

pub fn rinse() {
  claim never uses Storage.set except [release]

  release()
  if not @is_dry { return }
  rinsed = fresh_lake(Sketch.of(@lake.dress))
  record_step(replace(edit @lake, rinsed))
  show_change()
}

// A whole dip is one step to undo.
pub fn lower_or_lift() {
  release()
  if @is_dry { record_step(@lake) }
  @winch.reverse()
}

fn show_change(take fallen: List<Scrap> = []) {
  @just_fell = fallen.count(scrap => scrap.cell.is_salt())
  @unshown_scraps.append(fallen)
  @outlook = Outlook.of(@lake, @dip_depth)
}

// Whatever has fallen since the last call.
pub fn take_scraps() -> List<Scrap> { replace(edit @unshown_scraps, []) }

fn weigh() {
  @lake.weigh()
  @outlook = Outlook.of(@lake, @dip_depth)
}

task watch_the_strain {
  run while not @is_dry

  // Otherwise a lift that's turned back could bring up the notice from an old weighing.
  restart on @winch.phase

  loop {
    weigh()
    await sleep(400ms)
  }
}

task pause_at_the_notice {
  run while @is_near_limit

  pause_the_salt()
}

// The time counts from the first frame that shows the notice, and runs on if the notice goes.
action pause_the_salt() {
  restart if running

  _ = await Window.next_frame()
  await sleep(time_to_act)
}

// A hidden tab gets no frames, so a long gap counts as a short one.
pub fn seconds_between(last_frame: F64, now: F64) -> F64 {
  (now - last_frame).clamp(0.0, 250.0) / 1000.0
}

task pass_time {
  // No salt sticks during a lift or a pause, so the dress that comes out is the one that the advice
  // was about.
  claim before Lake.tick(_, _) {
    last ticks_per_second(phase, _, is_paused) returned _ and phase != :rising and not is_paused
  }

  var rng = new_rng()
  var ticks_due = 0.0
  var last_frame = await Window.next_frame()
  loop {
    invariant not (ticks_due >= 1.0)

    now = await Window.next_frame()
    seconds = seconds_between(last_frame, now)
    last_frame = now
    turn_winch(seconds)

    ticks_due += seconds * ticks_per_second(@winch.phase, @is_hurried, pause_the_salt.running)
    while ticks_due >= 1.0 {
      @lake.tick(edit rng)
      ticks_due -= 1.0
    }

    // Otherwise "It would all hold" would come and go between weighings.
    if @lake.has_outgrown_its_weighing() { weigh() }
  }
}

fn turn_winch(seconds: F64) {
  claim before Lake.set_depth(_, depth) { last Winch.depth returned shown and depth == shown }

  // The brine holds everything up until the dress is all the way out.
  claim before Lake.drain(lifted) { lifted.depth == 0 }
  claim never uses Storage.set

  has_come_out = @winch.turn(seconds, @dip_depth)
  @lake.set_depth(@winch.depth())
  if has_come_out { show_change(@lake.drain()) }
}
