// The winch, and the loop that turns it and soaks the dress in each frame.
part of studio

pub var winch = Winch()
pub live is_dry = @winch.phase == :hanging

// A whole dip is one step to undo.
pub fn lower_or_lift() {
  release()
  if @is_dry { record_step(@lake) }
  @winch.reverse()
}

// The lake waits while the dress rises, or salt that stuck on the way up could bring down a piece
// that was safe when the lift began.
table ticks_per_second(phase: Phase, is_fast: Bool, is_paused: Bool) -> F64 {
  _        | _    | true => 0.0
  :rising  | _    | _    => 0.0
  :lowered | true | _    => 240.0
  _        | _    | _    => 60.0
}

// A hidden tab gets no frames, so a long gap counts as a short one.
pub fn seconds_between(last_frame: F64, now: F64) -> F64 {
  (now - last_frame).clamp(0.0, 250.0) / 1000.0
}

task pass_time {
  // No salt sticks during a lift or a pause, so the dress that comes out is the one that the advice
  // was about.
  claim before Lake.tick(_, _) {
    last ticks_per_second(phase, _, is_paused) returned _ and phase != :rising and not is_paused
  }

  var rng = new_rng()
  var ticks_due = 0.0
  var last_frame = await Window.next_frame()
  loop {
    invariant not (ticks_due >= 1.0)

    now = await Window.next_frame()
    seconds = seconds_between(last_frame, now)
    last_frame = now
    turn_winch(seconds)

    ticks_due += seconds
      * ticks_per_second(@winch.phase, controls.is_hurried, pause_the_salt.running)
    while ticks_due >= 1.0 {
      @lake.tick(edit rng)
      ticks_due -= 1.0
    }

    // Otherwise "It would all hold" would come and go between weighings.
    if @lake.has_outgrown_its_weighing() { weigh() }
  }
}

fn turn_winch(seconds: F64) {
  claim before Lake.set_depth(_, depth) { last Winch.depth returned shown and depth == shown }

  // The brine holds everything up until the dress is all the way out.
  claim before Lake.drain(lifted) { lifted.depth == 0 }
  claim never uses Storage.set

  has_come_out = @winch.turn(seconds, controls.dip_depth)
  @lake.set_depth(@winch.depth())
  if has_come_out { show_change(@lake.drain()) }
}
