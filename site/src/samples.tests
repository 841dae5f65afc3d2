// The dresses, lakes and strokes that tests share. A dress is laid out by column and row.
import random { Rng }
import ./cell { Crystal }
import ./dress { Dress }
import ./grid { Place, Point, cell_size, place_at }
import ./handwork { Gesture }
import ./lake { Depth, Lake }
import ./tool { Tool }

pub const grain = Crystal { left: 0, top: 0, size: 1 }

pub fn at(column: Int, row: Int) -> Place { place_at(column, row) else panic("outside the frame") }

pub fn sew_down(edit dress: Dress, column: Int, top: Int, bottom: Int) {
  for row in top..=bottom {
    dress.sew(Point { x: column * cell_size, y: row * cell_size })
  }
}

pub fn sew_across(edit dress: Dress, row: Int, left: Int, right: Int) {
  for column in left..=right {
    dress.sew(Point { x: column * cell_size, y: row * cell_size })
  }
}

// One thread, from the middle of the hanger down to this row.
pub fn plumb_line(bottom: Int) -> Dress {
  var dress = Dress()
  sew_down(edit dress, 80, 12, bottom)
  dress
}

// Grows a slab of this many specks, ten wide, whose top left corner must touch a bare thread.
pub fn grow_slab(edit dress: Dress, left: Int, top: Int, specks: Int) {
  for i in 0..specks { expect dress.grow(at(left + i % 10, top + i / 10), grain) }
}

// This many specks, each a crystal of its own, which hang by one waxed thread or two.
pub fn waxed_pendant(specks: Int, threads: Int = 1) -> Dress {
  var dress = Dress()
  for column in [80, 89][..threads] {
    sew_down(edit dress, column, 13, 60)
    for row in 13..60 { dress.wax(at(column, row)) }
  }

  for i in 0..specks {
    (left, top) = (80 + i % 10, 61 + i / 10)
    expect dress.grow(at(left, top), Crystal { left, top, size: 1 })
  }

  dress
}

// This many specks in crystals of two by two, ten wide, which hang by one waxed thread.
pub fn waxed_slab(specks: Int) -> Dress {
  var dress = waxed_pendant(0)
  for i in 0..specks {
    (across, down) = (i % 10, i / 10)
    crystal = Crystal { left: 80 + across / 2 * 2, top: 61 + down / 2 * 2, size: 2 }
    expect dress.grow(at(80 + across, 61 + down), crystal)
  }

  dress
}

// A lake for a dress as it is, with any salt that it was given by hand.
pub fn lake_around(dress: Dress, fallen: Int = 0) -> Lake {
  var rng = random.new(1)
  Lake(dress, edit rng, fallen: fallen)
}

pub fn soak(edit lake: Lake, depth: Depth, ticks: Int, edit rng: Rng) {
  lake.set_depth(depth)
  for _ in 0..ticks { lake.tick(edit rng) }
}

// A new lake in which the dress has soaked, and is still under water.
pub fn soaked(dress: Dress, depth: Depth, ticks: Int, seed: Int = 1) -> Lake {
  var rng = random.new(seed)
  var lake = Lake(dress, edit rng)
  soak(edit lake, depth, ticks, edit rng)
  lake
}

// Presses at the first point and drags through the others, without letting go.
pub fn drag_through(edit lake: Lake, tool: Tool, path: [Point], is_mirrored: Bool) -> Gesture {
  var gesture = Gesture { tool, is_mirrored, before: lake, start: path[0], tip: path[0] }
  for point in path { gesture.move_to(edit lake, point) }

  gesture
}

// Mirror is on unless it's turned off, as on the page.
pub fn after_stroke(take lake: Lake, tool: Tool, path: [Point], is_mirrored: Bool = true) -> Lake {
  gesture = drag_through(edit lake, tool, path, is_mirrored)
  _ = gesture.finish(edit lake)
  lake
}
