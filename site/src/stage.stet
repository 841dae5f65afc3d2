// The canvas, how it's drawn on, and the loop that paints it.
import browser
import ./camera { Camera }
import ./grid { Point, cell_size, frame_height, frame_width }
import ./lake { waterline }
import ./mirror { twin_ring }
import ./paint/guides
import ./paint/pen { Pen }
import ./paint/scene { Scene }
import ./studio
import ./studio/controls
import ./tool { Tool }

// The keys start here, unless a mouse is over the canvas.
const on_the_hanger = Point { x: 724, y: 116 }

type Hand = pointer(id: Int) | keyboard

// What began the latest stroke. Any other finger is ignored until that one lifts.
var hand = Hand.keyboard
var hover: Point? = none

pub view Stage() {
  <canvas
    id="scene"
    role="application"
    aria-label="A dress over a salt lake. The arrow keys move the tool, and Space starts or ends a stroke."
    tabindex="0"
    class.wet={not studio.is_dry}
    on.pointerdown={press(event)}
    on.pointermove={move(event)}
    on.pointerup={if @hand == :pointer(event.id) { studio.release() }}
    on.pointercancel={if @hand == :pointer(event.id) { studio.abandon_gesture() }}
    on.pointerleave={@hover = none}
    on.keydown={press_key(event)}
    on.keyup={if event.key == "Tab" { @hover = keyboard_point() }}
    on.blur={if @hand == :keyboard { studio.release() }}
    on.mount={await animate(element)}
  ></canvas>
}

fn point_of(event: PointerEvent) -> Point {
  Camera.fitting(event.width, event.height).point_at(event.x, event.y)
}

fn press(event: PointerEvent) {
  if event.button != 0 { return }
  if studio.gesture is not none and @hand is :pointer(id) and id != event.id { return }
  @hand = :pointer(event.id)
  studio.press(point_of(event))
}

fn move(event: PointerEvent) {
  @hover = point_of(event)
  if @hand == :pointer(event.id) { studio.drag(point_of(event)) }
}

fn press_key(event: KeyEvent) {
  if event.ctrl or event.alt or event.meta or not studio.is_dry { return }
  if studio.gesture is not none and @hand != :keyboard { return }
  step = if event.shift { 5 * cell_size } else { cell_size }
  match event.key {
    "ArrowLeft" => nudge(-step, 0)
    "ArrowRight" => nudge(step, 0)
    "ArrowUp" => nudge(0, -step)
    "ArrowDown" => nudge(0, step)
    " " | "Enter" => if not event.repeat { start_or_end_stroke() }
    else => return
  }

  event.prevent_default()
}

fn keyboard_point() -> Point { studio.gesture?.tip else (@hover else on_the_hanger) }

// The keys keep to the frame, so that their ring can't get lost.
fn nudge(across: Int, down: Int) {
  (from, margin) = (keyboard_point(), cell_size / 2)
  to = Point {
    x: (from.x + across).clamp(margin, frame_width - margin),
    y: (from.y + down).clamp(margin, frame_height - margin),
  }

  @hover = to
  studio.drag(to)
}

fn start_or_end_stroke() {
  @hand = :keyboard
  if studio.gesture is none { studio.press(keyboard_point()) } else { studio.release() }
}

fn animate(canvas: HTMLCanvasElement) {
  pen = canvas.get_context("2d", alpha: false) else return
  var scene = Scene()
  var last_frame = await Window.next_frame()
  loop {
    now = await Window.next_frame()
    scene.advance(studio.lake, studio.seconds_between(last_frame, now))
    last_frame = now
    is_still = Window.matches_media("(prefers-reduced-motion: reduce)")
    paint(pen, edit scene, if is_still { 0.0 } else { now / 1000.0 })
  }
}

fn paint(pen: Pen, edit scene: Scene, time: F64) {
  (width, height) = (pen.canvas.client_width, pen.canvas.client_height)
  if width == 0 or height == 0 { return }
  camera = Camera.fitting(F64(width), F64(height))
  detail = aim(pen, camera)
  scene.show_dress(studio.lake, studio.outlook.doomed, detail)
  scene.let_fall(studio.take_scraps())
  scene.paint(pen, camera, studio.lake, studio.winch.level, time)
  if studio.is_dry { paint_guides(pen) }
}

// Sizes the canvas for the screen, and has its pen draw in dots. Returns the pixels to a cell.
fn aim(pen: Pen, camera: Camera) -> Int {
  zoom = camera.scale * min(window.device_pixel_ratio, 2.0)
  (width, height) = (whole_pixels(camera.width * zoom), whole_pixels(camera.height * zoom))
  if pen.canvas.width != width { pen.canvas.width = width }
  if pen.canvas.height != height { pen.canvas.height = height }
  pen.set_transform(zoom, 0, 0, zoom, -camera.left * zoom, -camera.top * zoom)
  whole_pixels((F64(cell_size) * zoom).ceil())
}

fn whole_pixels(length: F64) -> Int { length.round().to_int_clamped(1, 16_384) }

fn paint_guides(pen: Pen) {
  if controls.dip_percent < 100 {
    guides.paint_dip_mark(pen, waterline(controls.dip_depth) * cell_size)
  }

  // A stroke keeps the tool and the mirror that it began with, and so does its ring.
  if studio.gesture is some(gesture) {
    guides.paint_preview(pen, gesture.slack_threads())
    paint_rings(pen, gesture.tool, gesture.is_mirrored, gesture.tip)
  } else if @hover is some(point) {
    paint_rings(pen, controls.tool, controls.is_mirrored, point)
  }
}

fn paint_rings(pen: Pen, tool: Tool, is_mirrored: Bool, point: Point) {
  radius = tool.ring_radius()
  guides.paint_frame(pen)
  guides.paint_ring(pen, point, radius)
  if is_mirrored { guides.paint_ring(pen, twin_ring(point), radius) }
}
