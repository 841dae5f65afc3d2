// Puts the whole picture together, and keeps what it needs from one frame to the next.
import browser
import ../camera { Camera }
import ../dress { Scrap }
import ../grid { cell_size, frame_height }
import ../lake { Lake, max_depth, waterline }
import ./debris { Debris }
import ./drops { Drops }
import ./garment { Garment }
import ./glitter { paint_glitter }
import ./pen { Pen }
import ./scenery { paint_backdrop, paint_near_water }
import ./specks { paint_dissolved, paint_heap }
import ./threads { paint_hanger }

pub type Scene { garment: Garment, falling: List<Debris>, drops: Drops }

pub fn Scene.new() -> Scene { Scene { garment: Garment(1), falling: [], drops: Drops() } }

// `detail` is the number of the screen's pixels across a cell.
pub fn Scene.show_dress(edit self, lake: Lake, doomed: [Bool], detail: Int) {
  if detail != @garment.stamps.detail or @garment.was_lost() { @renew_layers(detail) }
  @garment.update(lake.dress.cells, doomed)
}

// A restart of the graphics takes every layer at once, so the garment's stand for them all.
fn Scene.renew_layers(edit self, detail: Int) {
  @garment = Garment(detail)
  for edit piece in @falling { piece.repaint(@garment.stamps) }
}

pub fn Scene.let_fall(edit self, scraps: [Scrap]) {
  if not scraps.is_empty() { @falling.append(debris.from_scraps(scraps, @garment.stamps)) }
}

pub fn Scene.advance(edit self, lake: Lake, seconds: F64) {
  @drops.advance(seconds, lake.dress.cells, waterline(lake.depth))
  for edit piece in @falling {
    if piece.fall(seconds) { @drops.splash(piece.x, piece.width) }
  }

  @falling.retain(piece => not piece.is_gone())
}

// `level` is the winch's, which moves more smoothly than the lake's whole rows.
pub fn Scene.paint(self, pen: Pen, camera: Camera, lake: Lake, level: F64, time: F64) {
  surface = F64(frame_height) - level * F64(cell_size)
  paint_backdrop(pen, camera, surface, time)
  paint_heap(pen, surface, lake.fallen)
  paint_dissolved(pen, camera, surface, lake.dissolved)

  // The dress sways more, the deeper it is.
  pen.save()
  pen.transform(1, 0, 0.008 * level / F64(max_depth) * (time * 0.7).sin(), 1, 0, 0)
  @garment.paint(pen)
  paint_hanger(pen, camera.top)
  paint_glitter(pen, lake.dress.cells, waterline(lake.depth), time)
  pen.restore()

  for piece in @falling { piece.paint(pen, surface) }
  @drops.paint(pen, surface)
  paint_near_water(pen, camera, surface, time)
}
