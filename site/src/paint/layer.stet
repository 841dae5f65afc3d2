// A layer is a picture that's painted off the page, and kept from frame to frame.
//
// When the browser's graphics restart, every canvas comes back blank, with its pen reset. So
// whatever keeps a picture also keeps what it shows, and can paint it again. The scene asks in each
// frame whether its layers were lost, and a card hears of that from its own canvas.
import browser
import ./pen { Pen, pen_for }

pub type Layer { pub readonly pen: Pen }

// It's measured in cells, each `detail` pixels wide, and its pen draws in dots.
pub fn Layer.new(columns: Int, rows: Int, detail: Int) -> Layer {
  canvas = document.create_element("canvas")
  pen = pen_for(canvas, columns, rows, detail) else panic("a new canvas has no 2D context")

  // No layer has any text, so this setting is free to be a mark, which only a restart takes off.
  pen.text_align = :center
  Layer { pen }
}

pub fn Layer.was_lost(self) -> Bool { @pen.text_align != :center }

pub fn Layer.canvas(self) -> HTMLCanvasElement { @pen.canvas }
