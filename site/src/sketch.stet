// A sketch is the threads of a dress, without any salt.
import ./dress { Dress }
import ./grid { Point }

pub data Sketch { bare: List<Point> = [], waxed: List<Point> = [] }

pub fn Sketch.to_dress(self) -> Dress {
  claim result.salt == 0

  var dress = Dress()
  for point in @bare { dress.sew(point) }
  for point in @waxed {
    dress.sew(point)
    if point.place() is some(place) { dress.wax(place) }
  }

  dress
}
