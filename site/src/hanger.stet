// The hanger is a wooden yoke, whose two arms slope down from the middle of the frame.
import ./grid { Place, column_of, columns, row_of }

// These are in cells.
pub const neck_row = 10
pub const arm_length = 30
pub const thickness = 3

// The row at which an arm begins, this many columns out from the middle.
pub fn top_row(reach: Int) -> Int { neck_row + reach / 3 }

pub fn covers(place: Place) -> Bool {
  column = column_of(place)
  reach = max(column - columns / 2, columns / 2 - 1 - column)
  reach < arm_length and 0 <= row_of(place) - top_row(reach) < thickness
}
