// The hanger, and the threads on it.
import browser
import math { pi }
import ../cell { Cells }
import ../grid { Place, Point, cell_size, frame_width, neighbors }
import ../hanger
import ./pen { Pen }

pub fn paint_threads(pen: Pen, cells: Cells, places: [Place]) {
  paint_in(pen, cells, places, "#ff8fa8", "#ffc445")
}

pub fn paint_loose_threads(pen: Pen, cells: Cells, places: [Place]) {
  paint_in(pen, cells, places, "#9297ab", "#aaa48f")
}

fn paint_in(pen: Pen, cells: Cells, places: [Place], bare: Str, waxed: Str) {
  // A dark edge keeps them clear against the sunset.
  stroke_threads(pen, cells, places, "rgb(30 14 50 / 0.45)", 11.0)
  stroke_threads(pen, cells, places.filter(place => cells[place] is :thread(_)), bare, 5.0)
  stroke_threads(pen, cells, places.filter(place => cells[place].is_waxed()), waxed, 9.0)
}

// Each cell draws its half of the way to every thread that it touches, so that what looks joined is
// joined.
fn stroke_threads(pen: Pen, cells: Cells, places: [Place], color: Str, width: F64) {
  pen.stroke_style = color
  pen.line_width = width
  pen.line_cap = :round
  pen.begin_path()
  for place in places {
    point = cells[place].thread_point() else continue
    trace_halfway(pen, point, Point { x: point.x + 1, y: point.y })
    for other in neighbors(place) {
      if cells[other].thread_point() is some(next) { trace_halfway(pen, point, next) }
    }
  }

  pen.stroke()
}

fn trace_halfway(pen: Pen, from: Point, to: Point) {
  pen.move_to(from.x, from.y)
  pen.line_to(F64(from.x + to.x) / 2.0, F64(from.y + to.y) / 2.0)
}

pub fn paint_hanger(pen: Pen, rope_top: F64) {
  middle = frame_width / 2
  neck = (hanger.neck_row + 1) * cell_size
  reach = (hanger.arm_length - 1) * cell_size
  pen.line_cap = :round
  pen.line_join = :round

  pen.begin_path()
  pen.move_to(middle, rope_top)
  pen.line_to(middle, neck - 78)
  stroke(pen, "#a9a3b8", 4)

  pen.begin_path()
  pen.arc(middle, neck - 58, 22, pi * 0.95, pi * 2.5)
  pen.line_to(middle, neck)
  stroke(pen, "#e6dfd2", 7)

  pen.begin_path()
  pen.move_to(middle - reach, neck + reach / 3)
  pen.arc_to(middle, neck, middle + reach, neck + reach / 3, 60)
  pen.line_to(middle + reach, neck + reach / 3)
  stroke(pen, "#9a633d", hanger.thickness * cell_size + 8)
  stroke(pen, "#c98f5b", hanger.thickness * cell_size - 2)
}

fn stroke(pen: Pen, color: Str, width: Int) {
  pen.stroke_style = color
  pen.line_width = width
  pen.stroke()
}
