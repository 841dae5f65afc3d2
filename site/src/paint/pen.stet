// The pen, and the small jobs that the painters share.
import browser
import math { tau }
import ../grid { cell_size }

pub type Pen = CanvasRenderingContext2D

// Gives a canvas room for this many cells, each `detail` pixels wide, and a pen that draws in dots.
pub fn pen_for(canvas: HTMLCanvasElement, columns: Int, rows: Int, detail: Int) -> Pen? {
  canvas.width = columns * detail
  canvas.height = rows * detail
  pen = try canvas.get_context("2d")
  pen.scale(F64(detail) / F64(cell_size), F64(detail) / F64(cell_size))
  pen
}

// Fills with these colors, spread evenly from top to bottom.
pub fn use_gradient(pen: Pen, top: F64, bottom: F64, colors: [Str]) {
  gradient = pen.create_linear_gradient(0, top, 0, bottom)
  for i, color in colors {
    gradient.add_color_stop(F64(i) / F64(colors.size - 1), color)
  }

  pen.fill_style = gradient
}

pub fn fill_circle(pen: Pen, x: F64, y: F64, radius: F64) {
  pen.begin_path()
  pen.arc(x, y, radius, 0, tau)
  pen.fill()
}

// A number from 0 to 1 that looks random, but is the same in every frame. Each `aspect` of an item,
// such as its x or its size, gets a different one.
pub fn scatter(item: Int, aspect: Int) -> F64 {
  noise = (F64(item) * 12.9898 + F64(aspect) * 78.233).sin() * 43758.5453
  noise - noise.floor()
}
