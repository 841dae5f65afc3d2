// The pen, and the small jobs that the painters share.
import browser
import math { tau }
import ../grid { cell_size }

pub type Pen = CanvasRenderingContext2D

// A canvas that isn't on the page. It's measured in cells, each `detail` pixels wide, and its pen
// draws in dots.
pub fn new_layer(columns: Int, rows: Int, detail: Int) -> Pen {
  canvas = document.create_element("canvas")
  canvas.width = columns * detail
  canvas.height = rows * detail
  pen = canvas.get_context("2d") else panic("a new canvas has no 2D context")
  pen.scale(F64(detail) / F64(cell_size), F64(detail) / F64(cell_size))
  pen.text_align = :center
  pen
}

// When the browser's graphics restart, a layer comes back blank, with its pen's settings reset. No
// layer has any text, so that setting is there just to show this.
pub fn was_wiped(layer: Pen) -> Bool { layer.text_align != :center }

// Fills with these colors, spread evenly from top to bottom.
pub fn use_gradient(pen: Pen, top: F64, bottom: F64, colors: [Str]) {
  gradient = pen.create_linear_gradient(0, top, 0, bottom)
  for i, color in colors {
    gradient.add_color_stop(F64(i) / F64(colors.size - 1), color)
  }

  pen.fill_style = gradient
}

pub fn fill_circle(pen: Pen, x: F64, y: F64, radius: F64) {
  pen.begin_path()
  pen.arc(x, y, radius, 0, tau)
  pen.fill()
}

// A number from 0 to 1 that looks random, but is the same in every frame. Each `aspect` of an item,
// such as its x or its size, gets a different one.
pub fn scatter(item: Int, aspect: Int) -> F64 {
  noise = (F64(item) * 12.9898 + F64(aspect) * 78.233).sin() * 43758.5453
  noise - noise.floor()
}
