// A sketch is the threads of a dress, without any salt.
import json { Json }
import ./dress { Dress }
import ./grid { Point }

pub data Sketch { bare: List<Point> = [], waxed: List<Point> = [] }

pub Sketch is Json

pub fn Sketch.of(dress: Dress) -> Sketch {
  var sketch = Sketch {}
  for cell in dress.cells {
    if cell is :thread(point) { sketch.bare.push(point) }
    if cell is :waxed(point) { sketch.waxed.push(point) }
  }

  sketch
}

pub fn Sketch.to_dress(self) -> Dress {
  claim result.salt == 0

  var dress = Dress()
  for point in @bare { dress.sew(point) }
  for point in @waxed {
    dress.sew(point)
    if point.place() is some(place) { dress.wax(place) }
  }

  dress
}
