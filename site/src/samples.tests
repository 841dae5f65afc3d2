// Small dresses for tests, which are laid out by column and row.
import ./cell { Crystal }
import ./dress { Dress }
import ./grid { Place, Point, cell_size, place_at }

pub const grain = Crystal { left: 0, top: 0, size: 1 }

pub fn at(column: Int, row: Int) -> Place { place_at(column, row) else panic("outside the frame") }

pub fn sew_down(edit dress: Dress, column: Int, top: Int, bottom: Int) {
  for row in top..=bottom {
    dress.sew(Point { x: column * cell_size, y: row * cell_size })
  }
}

pub fn sew_across(edit dress: Dress, row: Int, left: Int, right: Int) {
  for column in left..=right {
    dress.sew(Point { x: column * cell_size, y: row * cell_size })
  }
}

// One thread, from the middle of the hanger down to this row.
pub fn plumb_line(bottom: Int) -> Dress {
  var dress = Dress()
  sew_down(edit dress, 80, 12, bottom)
  dress
}

// Grows a slab of this many specks, ten wide, whose top left corner must touch a bare thread.
pub fn grow_slab(edit dress: Dress, left: Int, top: Int, specks: Int) {
  for i in 0..specks { expect dress.grow(at(left + i % 10, top + i / 10), grain) }
}

// This many specks, each a crystal of its own, which hang by one waxed thread.
pub fn waxed_pendant(specks: Int) -> Dress {
  var dress = plumb_line(60)
  for row in 13..60 { dress.wax(at(80, row)) }
  for i in 0..specks {
    (left, top) = (80 + i % 10, 61 + i / 10)
    expect dress.grow(at(left, top), Crystal { left, top, size: 1 })
  }

  dress
}

// This many specks in crystals of two by two, ten wide, which hang by one waxed thread.
pub fn waxed_slab(specks: Int) -> Dress {
  var dress = waxed_pendant(0)
  for i in 0..specks {
    (across, down) = (i % 10, i / 10)
    crystal = Crystal { left: 80 + across / 2 * 2, top: 61 + down / 2 * 2, size: 2 }
    expect dress.grow(at(80 + across, 61 + down), crystal)
  }

  dress
}
