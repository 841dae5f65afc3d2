// The shapes that a pen or a brush makes.
import ./grid { Point, frame_width }

// Every dot from one point to the other. No step is diagonal, so a thread that's sewn along them
// has no gaps.
pub fn line(from: Point, to: Point) -> List<Point> {
  (across, down) = (to.x - from.x, to.y - from.y)
  steps = across.abs() + down.abs()
  var dots: List<Point> = [from]
  for step in 1..=steps {
    sideways = (step * across.abs() + steps / 2) / steps
    dots.push(Point {
      x: from.x + sideways * across.clamp(-1, 1),
      y: from.y + (step - sideways) * down.clamp(-1, 1),
    })
  }

  dots
}

// Every dot of a curve that bends toward `pull`.
pub fn curve(from: Point, pull: Point, to: Point) -> List<Point> {
  parts = 24
  var dots: List<Point> = [from]
  for done in 1..=parts {
    left = parts - done
    x = (left * left * from.x + 2 * left * done * pull.x + done * done * to.x) / (parts * parts)
    y = (left * left * from.y + 2 * left * done * pull.y + done * done * to.y) / (parts * parts)
    dots.append(line(dots[dots.size - 1], Point { x, y }))
  }

  dots
}

// The same point on the other side of the dress.
pub fn mirrored(point: Point) -> Point { Point { x: frame_width - 1 - point.x, y: point.y } }

test "a line joins its ends in single steps" (x: i8, y: i8) {
  (from, to) = (Point { x: 3, y: -5 }, Point { x, y })
  dots = line(from, to)
  expect dots.first() == from and dots.last() == to
  for i in 1..dots.size {
    expect (dots[i].x - dots[i - 1].x).abs() + (dots[i].y - dots[i - 1].y).abs() == 1
  }
}
