// The salt that isn't on the dress.
import browser
import ../camera { Camera }
import ../grid { frame_width }
import ../speck { Speck, lake_depth, lake_left, lake_width }
import ./pen { Pen, scatter }

// Only the specks that are near the dress show. The lake's ends are joined, so it repeats to fill
// a wide screen.
pub fn paint_dissolved(pen: Pen, camera: Camera, surface: F64, specks: [Speck]) {
  pen.fill_style = "rgb(215 255 250 / 0.42)"
  span = F64(lake_width)
  first_left = F64(lake_left) + ((camera.left - F64(lake_left)) / span).floor() * span
  for speck in specks {
    y = surface + F64(speck.y)
    if not speck.is_near or y > camera.bottom() { continue }
    var x = first_left + F64(speck.x)
    while x < camera.right() {
      if x > camera.left { pen.fill_rect(x, y, 3, 3) }
      x += span
    }
  }
}

// The salt that has fallen lies on the bed, in a heap whose area grows with it.
pub fn paint_heap(pen: Pen, surface: F64, fallen: Int) {
  spread = F64(fallen).sqrt()
  bed = surface + F64(lake_depth) + 70.0
  for block in 0..fallen.ceil_div(10) {
    across = scatter(block, 0) + scatter(block, 1) - 1.0
    rise = (1.0 - across.abs()) * scatter(block, 2) * spread * 1.1
    size = 10.0 + 16.0 * scatter(block, 3)
    pen.fill_style = ["#d9ecf2", "#a9c8d8", "#7fa3b8"][block % 3]
    pen.fill_rect(F64(frame_width) / 2.0 + across * spread * 8.0, bed - rise, size, size)
  }
}
