// The canvas, and the loop that paints it.
import browser
import ./camera { Camera }
import ./grid { Point, cell_size, frame_height }
import ./paint/garment { Garment }
import ./paint/scenery
import ./paint/specks
import ./paint/threads { paint_hanger }
import ./paint/tools { Pen }
import ./handwork { brush_radius }
import ./lake { waterline }
import ./paint/guides
import ./stroke
import ./studio

// The pointer that's drawing. Any other finger is ignored until it lifts.
var drawing_pointer = 0
var hover: Point? = none

pub view Stage() {
  <canvas
    id="scene"
    role="img"
    aria-label="A dress over a salt lake"
    class.wet={not studio.is_dry}
    on.pointerdown={press(event)}
    on.pointermove={move(event)}
    on.pointerup={if event.id == @drawing_pointer { studio.release() }}
    on.pointercancel={if event.id == @drawing_pointer { studio.abandon_gesture() }}
    on.pointerleave={@hover = none}
    on.mount={await animate(element)}
  ></canvas>
}

fn point_of(event: PointerEvent) -> Point {
  Camera.fitting(event.width, event.height).point_at(event.x, event.y)
}

fn press(event: PointerEvent) {
  if event.button != 0 or (studio.gesture is not none and event.id != @drawing_pointer) { return }
  @drawing_pointer = event.id
  studio.press(point_of(event))
}

fn move(event: PointerEvent) {
  @hover = point_of(event)
  if event.id == @drawing_pointer { studio.drag(point_of(event)) }
}

fn animate(canvas: HTMLCanvasElement) {
  pen = canvas.get_context("2d", alpha: false) else return
  var garment = Garment(1)
  loop {
    now = await Window.next_frame()
    camera = Camera.fitting(F64(max(canvas.client_width, 1)), F64(max(canvas.client_height, 1)))
    detail = aim(pen, camera)
    if detail != garment.detail { garment = Garment(detail) }
    garment.update(studio.lake.dress.cells, studio.outlook.doomed)
    paint(pen, camera, garment, now / 1000.0)
  }
}

// Sizes the canvas for the screen, and has its pen draw in dots. Returns the pixels to a cell.
fn aim(pen: Pen, camera: Camera) -> Int {
  zoom = camera.scale * min(window.device_pixel_ratio, 2.0)
  (width, height) = (whole_pixels(camera.width * zoom), whole_pixels(camera.height * zoom))
  if pen.canvas.width != width { pen.canvas.width = width }
  if pen.canvas.height != height { pen.canvas.height = height }
  pen.set_transform(zoom, 0, 0, zoom, -camera.left * zoom, -camera.top * zoom)
  whole_pixels((F64(cell_size) * zoom).ceil())
}

fn whole_pixels(length: F64) -> Int { length.round().to_int_clamped(1, 16_384) }

fn paint(pen: Pen, camera: Camera, garment: Garment, time: F64) {
  surface = F64(frame_height) - studio.winch.level * F64(cell_size)
  scenery.paint_backdrop(pen, camera, surface, time)
  specks.paint_dissolved(pen, camera, surface, studio.lake.dissolved)
  garment.paint(pen)
  paint_hanger(pen, camera.top)
  scenery.paint_near_water(pen, camera, surface, time)
  if studio.is_dry { paint_guides(pen) }
}

fn paint_guides(pen: Pen) {
  if studio.dip_percent < 100 {
    guides.paint_dip_mark(pen, waterline(studio.dip_depth) * cell_size)
  }

  if studio.gesture is some(gesture) { guides.paint_preview(pen, gesture.slack_threads()) }
  point = @hover else return
  radius = if studio.tool is :wax | :snip { brush_radius } else { 8 }
  guides.paint_frame(pen)
  guides.paint_ring(pen, point, radius)
  if studio.is_mirrored { guides.paint_ring(pen, stroke.mirrored(point), radius) }
}
