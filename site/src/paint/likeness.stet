// A still picture of a kept dress on its hanger, for its card.
import browser
import ../dress { Dress }
import ../grid { cell_size, columns, places_where, rows }
import ./crystals { Stamps }
import ./glitter { paint_glitter }
import ./pen { pen_for }
import ./threads { paint_hanger, paint_threads }

pub fn paint_likeness(canvas: HTMLCanvasElement, dress: Dress) {
  pixels_across = F64(canvas.client_width) * min(window.device_pixel_ratio, 2.0)
  detail = (pixels_across / F64(columns)).ceil().to_int_clamped(2, cell_size)
  pen = pen_for(canvas, columns, rows, detail) else return

  stamps = Stamps(detail)
  places = places_where(place => dress.cells[place].is_solid())
  paint_threads(pen, dress.cells, places)
  for place in places { stamps.paint(pen, dress.cells, place) }
  paint_hanger(pen, 0.0)
  paint_glitter(pen, dress.cells, rows, 0.0)
}
