// The winch that lowers the hanger and lifts it out.
import ./lake { Depth, max_depth }

const rows_per_second = 85.0

pub type Phase = hanging | lowered | rising

// `level` is how many rows are under water, including any part of one.
pub type Winch { pub readonly phase: Phase, pub readonly level: F64 }
  claim @level >= 0.0
  // A dress that can be worked on is out of the water.
  claim if @phase == :hanging { @level == 0.0 }

pub fn Winch.new() -> Winch { Winch { phase: :hanging, level: 0.0 } }

pub fn Winch.reverse(edit self) {
  @phase = if @phase == :lowered { :rising } else { :lowered }
}

pub fn Winch.depth(self) -> Depth {
  // A row that's only partly under isn't counted, so no salt sticks above the water that's drawn.
  claim F64(result) <= @level

  @level.floor().to_int_clamped(0, max_depth)
}

// Returns true at the moment when the dress comes clear of the water.
pub fn Winch.turn(edit self, seconds: F64, dip: Depth) -> Bool {
  require seconds >= 0.0
  claim if result { old @phase == :rising and @phase == :hanging } else { @phase == old @phase }

  goal = if @phase == :lowered { F64(dip) } else { 0.0 }
  gap = goal - @level

  // It slows down over the last stretch.
  step = min(rows_per_second, 14.0 + 3.0 * gap.abs()) * seconds
  @level = if gap.abs() <= step { goal } else { @level + gap.clamp(-step, step) }

  if @phase != :rising or @level > 0.0 { return false }
  @phase = :hanging
  true
}

test "it stops at the chosen depth, and reports coming out just once" {
  var winch = Winch()
  winch.reverse()
  for _ in 0..50 { expect not winch.turn(0.1, 77) }
  expect winch.depth() == 77

  winch.reverse()
  var reports = 0
  for _ in 0..50 {
    if winch.turn(0.1, 77) { reports += 1 }
  }

  expect reports == 1 and winch == Winch()
}
