// The hanger is a hook and a wooden yoke, whose two arms slope down from the middle of the frame.
import ./grid { Place, column_of, columns, row_of }

// These are in cells.
pub const neck_row = 10
pub const arm_length = 30
pub const thickness = 3

// The row at which an arm begins, this many columns out from the middle.
pub fn top_row(reach: Int) -> Int { neck_row + reach / 3 }

pub fn covers(place: Place) -> Bool {
  column = column_of(place)
  reach = max(column - columns / 2, columns / 2 - 1 - column)
  is_arm = reach < arm_length and 0 <= row_of(place) - top_row(reach) < thickness
  is_arm or is_hook(row_of(place), column)
}

// It's shaped like a question mark.
table is_hook(row: Int, column: Int) -> Bool {
  1     | 78..=81  => true
  2..=3 | 77 or 82 => true
  4     | 82       => true
  5     | 81..=82  => true
  6     | 79..=81  => true
  7..=9 | 79..=80  => true
  _     | _        => false
}
