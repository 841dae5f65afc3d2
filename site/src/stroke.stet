// The shapes that a pen or a brush makes.
import ./grid { Place, Point, cell_size, center_of, column_of, place_at, row_of }

// Every dot from one point to the other. No step is diagonal, so a thread that's sewn along them
// has no gaps.
pub fn line(from: Point, to: Point) -> List<Point> {
  (across, down) = (to.x - from.x, to.y - from.y)
  steps = across.abs() + down.abs()
  var dots: List<Point> = [from]
  for step in 1..=steps {
    sideways = (step * across.abs() + steps / 2) / steps
    dots.push(Point {
      x: from.x + sideways * across.clamp(-1, 1),
      y: from.y + (step - sideways) * down.clamp(-1, 1),
    })
  }

  dots
}

// Every dot of a curve that bends toward `pull`.
pub fn curve(from: Point, pull: Point, to: Point) -> List<Point> {
  parts = 24
  var dots: List<Point> = [from]
  for done in 1..=parts {
    left = parts - done
    x = (left * left * from.x + 2 * left * done * pull.x + done * done * to.x) / (parts * parts)
    y = (left * left * from.y + 2 * left * done * pull.y + done * done * to.y) / (parts * parts)
    dots.append(line(dots[dots.size - 1], Point { x, y }))
  }

  dots
}

// A slack thread, which hangs lower the farther apart its ends are.
pub fn sag(from: Point, to: Point) -> List<Point> {
  pull = Point { x: (from.x + to.x) / 2, y: max(from.y, to.y) + (from.x - to.x).abs() / 2 }
  curve(from, pull, to)
}

// A ring takes in a cell if the cell's middle is inside it.
pub spec fn is_within(center: Point, radius: Int, at: Place) -> Bool {
  opaque

  claim if result and radius >= 0 {
    (center_of(at).x - center.x).abs() <= radius and (center_of(at).y - center.y).abs() <= radius
  }

  (across, down) = (center_of(at).x - center.x, center_of(at).y - center.y)
  across * across + down * down <= radius * radius
}

// The cells under a round brush.
pub fn disc(center: Point, radius: Int) -> List<Place> {
  claim if radius >= 0 {
    every at: Place { result.has(at) == is_within(center, radius, at) }
  }

  var places = List<Place>()
  for row in (center.y - radius) / cell_size..=(center.y + radius) / cell_size {
    invariant if radius >= 0 {
      every at: Place {
        places.has(at) == (row_of(at) < row and is_within(center, radius, at))
      }
    }

    for column in (center.x - radius) / cell_size..=(center.x + radius) / cell_size {
      invariant if radius >= 0 {
        every at: Place {
          places.has(at)
            == ((row_of(at) < row or (row_of(at) == row and column_of(at) < column))
              and is_within(center, radius, at))
        }
      }

      place = place_at(column, row) else continue
      if squared_distance(center_of(place), center) <= radius * radius { places.push(place) }
    }
  }

  places
}

pub fn squared_distance(a: Point, b: Point) -> Int { (a.x - b.x).pow(2) + (a.y - b.y).pow(2) }

test "a line joins its ends in single steps" (x: i8, y: i8) {
  (from, to) = (Point { x: 3, y: -5 }, Point { x, y })
  dots = line(from, to)
  expect dots.first() == from and dots.last() == to
  for i in 1..dots.size {
    expect (dots[i].x - dots[i - 1].x).abs() + (dots[i].y - dots[i - 1].y).abs() == 1
  }
}
