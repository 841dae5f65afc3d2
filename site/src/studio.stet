// The page's state, and everything that a person can do to it.
import random { Rng }
import ./lake { Depth, Lake, max_depth }
import ./patterns { Pattern }
import ./winch { Winch }

const ticks_per_second = 60.0
const hurried_ticks_per_second = 240.0

pub type Percent = Int where 10 <= it <= 100

pub var lake = fresh_lake(Pattern.gown)
pub var winch = Winch()
pub var dip_percent: Percent = 100
pub var is_hurried = false

pub live dip_depth = Depth(max_depth * @dip_percent / 100)

fn new_rng() -> Rng { random.new(Random.below(1 << 30)) }

fn fresh_lake(pattern: Pattern) -> Lake {
  var rng = new_rng()
  Lake(pattern.sketch().to_dress(), edit rng)
}

pub fn set_dip(percent: Percent) { @dip_percent = percent }

pub fn toggle_hurry() { @is_hurried = not @is_hurried }

pub fn lower_or_lift() { @winch.reverse() }

task pass_time {
  var rng = new_rng()
  var ticks_due = 0.0
  var last_frame = await Window.next_frame()
  loop {
    now = await Window.next_frame()

    // A hidden tab gets no frames, so a long gap counts as a short one.
    seconds = (now - last_frame).clamp(0.0, 250.0) / 1000.0
    last_frame = now
    turn_winch(seconds)

    is_fast = @is_hurried and @winch.phase == :lowered
    ticks_due += seconds * if is_fast { hurried_ticks_per_second } else { ticks_per_second }
    while ticks_due >= 1.0 {
      @lake.tick(edit rng)
      ticks_due -= 1.0
    }
  }
}

fn turn_winch(seconds: F64) {
  has_come_out = @winch.turn(seconds, @dip_depth)
  @lake.set_depth(@winch.depth())
  if has_come_out { _ = @lake.drain() }
}
