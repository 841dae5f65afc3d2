// The canvas, and the loop that paints it.
import browser
import ./camera { Camera }
import ./grid { cell_size, frame_height }
import ./paint/garment { Garment }
import ./paint/scenery
import ./paint/specks
import ./paint/threads { paint_hanger }
import ./paint/tools { Pen }
import ./studio

pub view Stage() {
  <canvas
    id="scene"
    role="img"
    aria-label="A dress over a salt lake"
    on.mount={await animate(element)}
  ></canvas>
}

fn animate(canvas: HTMLCanvasElement) {
  pen = canvas.get_context("2d", alpha: false) else return
  var garment = Garment(1)
  loop {
    now = await Window.next_frame()
    camera = Camera.fitting(F64(max(canvas.client_width, 1)), F64(max(canvas.client_height, 1)))
    detail = aim(pen, camera)
    if detail != garment.detail { garment = Garment(detail) }
    garment.update(studio.lake.dress.cells)
    paint(pen, camera, garment, now / 1000.0)
  }
}

// Sizes the canvas for the screen, and has its pen draw in dots. Returns the pixels to a cell.
fn aim(pen: Pen, camera: Camera) -> Int {
  zoom = camera.scale * min(window.device_pixel_ratio, 2.0)
  (width, height) = (whole_pixels(camera.width * zoom), whole_pixels(camera.height * zoom))
  if pen.canvas.width != width { pen.canvas.width = width }
  if pen.canvas.height != height { pen.canvas.height = height }
  pen.set_transform(zoom, 0, 0, zoom, -camera.left * zoom, -camera.top * zoom)
  whole_pixels((F64(cell_size) * zoom).ceil())
}

fn whole_pixels(length: F64) -> Int { length.round().to_int_clamped(1, 16_384) }

fn paint(pen: Pen, camera: Camera, garment: Garment, time: F64) {
  surface = F64(frame_height) - studio.winch.level * F64(cell_size)
  scenery.paint_backdrop(pen, camera, surface, time)
  specks.paint_dissolved(pen, camera, surface, studio.lake.dissolved)
  garment.paint(pen)
  paint_hanger(pen, camera.top)
  scenery.paint_near_water(pen, camera, surface, time)
}
