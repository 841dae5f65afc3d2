// Marks that help with drawing and dipping, and aren't part of the scene.
import browser
import math { tau }
import ../grid { Point, frame_height, frame_width }
import ./pen { Pen }

pub fn paint_ring(pen: Pen, center: Point, radius: Int) {
  pen.stroke_style = "rgb(255 255 255 / 0.7)"
  pen.line_width = 3
  pen.begin_path()
  pen.arc(center.x, center.y, radius, 0, tau)
  pen.stroke()
}

// Thread can't be drawn outside this.
pub fn paint_frame(pen: Pen) {
  pen.stroke_style = "rgb(255 255 255 / 0.14)"
  pen.line_width = 2
  pen.stroke_rect(0, 0, frame_width, frame_height)
}

pub fn paint_preview(pen: Pen, dots: [Point]) {
  pen.fill_style = "#ffd3dd"
  for i in 0..dots.size by 12 { pen.fill_rect(dots[i].x - 2, dots[i].y - 2, 5, 5) }
}

// Shows how high the water will come.
pub fn paint_dip_mark(pen: Pen, y: Int) {
  pen.fill_style = "rgb(150 240 225 / 0.6)"
  for x in 0..frame_width by 32 { pen.fill_rect(x, y - 1, 16, 3) }
}
