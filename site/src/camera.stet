// Fits the dress's frame, with some sky above it and some lake below, into a canvas of any shape.
import ./grid { Point, frame_height, frame_width }

const sky_margin = 50
const lake_margin = 230
const side_margin = 10

// What the canvas shows, in dots. `scale` is the number of CSS pixels to a dot.
pub data Camera { left: F64, top: F64, width: F64, height: F64, scale: F64 }

pub fn Camera.fitting(width: F64, height: F64) -> Camera {
  needed_height = F64(sky_margin + frame_height + lake_margin)
  scale = min(width / F64(frame_width + 2 * side_margin), height / needed_height)
  Camera {
    left: (F64(frame_width) - width / scale) / 2.0,
    top: (needed_height - height / scale) / 2.0 - F64(sky_margin),
    width: width / scale,
    height: height / scale,
    scale,
  }
}

pub fn Camera.right(self) -> F64 { @left + @width }

pub fn Camera.bottom(self) -> F64 { @top + @height }

// The dot that's under a pixel of the canvas.
pub fn Camera.point_at(self, x: F64, y: F64) -> Point {
  Point { x: nearest_dot(@left + x / @scale), y: nearest_dot(@top + y / @scale) }
}

// A drag can go anywhere, but there's no use in following it far beyond the frame.
fn nearest_dot(position: F64) -> Int { position.round().to_int_clamped(-10_000, 10_000) }

expect Camera.fitting(1000.0, 940.0).point_at(500.0, 25.0) == Point { x: 640, y: 0 }
expect Camera.fitting(325.0, 570.0).point_at(2.5, 62.5) == Point { x: 0, y: 0 }
