// The salt that isn't on the dress.
import browser
import ../camera { Camera }
import ../speck { Speck, lake_left, lake_width }
import ./tools { Pen }

// Only the specks that are near the dress show. The lake's ends are joined, so it repeats to fill
// a wide screen.
pub fn paint_dissolved(pen: Pen, camera: Camera, surface: F64, specks: [Speck]) {
  pen.fill_style = "rgb(215 255 250 / 0.42)"
  span = F64(lake_width)
  first_left = F64(lake_left) + ((camera.left - F64(lake_left)) / span).floor() * span
  for speck in specks {
    y = surface + F64(speck.y)
    if not speck.is_near or y > camera.bottom() { continue }
    var x = first_left + F64(speck.x)
    while x < camera.right() {
      if x > camera.left { pen.fill_rect(x, y, 3, 3) }
      x += span
    }
  }
}
