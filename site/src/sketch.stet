// A sketch is the threads of a dress, without any salt.
import json { Json }
import ./dress { Dress, is_sewn_at }
import ./grid { Place, Point }

pub data Sketch { bare: List<Point> = [], waxed: List<Point> = [] }

pub Sketch is Json

// It lists just this dress's threads, each with its own kind.
spec fn Sketch.shows(self, dress: Dress) -> Bool {
  every point: Point {
    @bare.has(point) == dress.cells.any(cell => cell.rinsed() == :thread(point))
      and @waxed.has(point) == dress.cells.has(:waxed(point))
  }
}

spec fn is_rinsed(before: Dress, after: Dress) -> Bool {
  every at: Place {
    after.cells[at] == match before.cells[at] {
      :salt(_, behind) => if behind is some(point) { :thread(point) } else { :empty }
      else => before.cells[at]
    }
  }
}

// Rinsing takes off the salt, and leaves each thread and its wax just as they were.
pub proof fn a_sketch_keeps_all_but_the_salt(dress: Dress) {
  claim is_rinsed(dress, Sketch.of(dress).to_dress())
}

// Whatever lies over the spot where a thread is sewn, a rinse or a reload leaves no gap there.
pub proof fn a_stitch_outlasts_the_salt(point: Point, before: Dress, after: Dress) {
  claim if is_sewn_at(point, before.cells, after.cells) and point.place() is some(at) {
    Sketch.of(after).to_dress().cells[at].is_solid()
  }

  a_sketch_keeps_all_but_the_salt(after)
}

pub fn Sketch.of(dress: Dress) -> Sketch {
  claim result.shows(dress)

  var sketch = Sketch {}
  for cell in dress.cells {
    if cell.rinsed() is :thread(point) { sketch.bare.push(point) }
    if cell is :waxed(point) { sketch.waxed.push(point) }
  }

  sketch
}

pub fn Sketch.to_dress(self) -> Dress {
  claim result.salt == 0
  claim every original: Dress {
    if @shows(original) { is_rinsed(original, result) }
  }

  var dress = Dress()
  for done, point in @bare {
    invariant @is_partly_sewn(@bare[..done], [], dress)

    dress.sew(point)
  }

  for done, point in @waxed {
    invariant @is_partly_sewn(@bare, @waxed[..done], dress)

    dress.sew(point)
    if point.place() is some(place) { dress.wax(place) }
  }

  dress
}

spec fn Sketch.is_partly_sewn(self, bare: [Point], waxed: [Point], dress: Dress) -> Bool {
  every original: Dress {
    if @shows(original) {
      every at: Place {
        dress.cells[at] == match original.cells[at].rinsed() {
          :thread(point) if bare.has(point) => :thread(point)
          :waxed(point) if waxed.has(point) => :waxed(point)
          :hanger => :hanger
          else => :empty
        }
      }
    }
  }
}
