// The lake at dusk, cut away so that we can see into it. The camera stays with the dress, so all of
// this is placed by `surface`, the height of the water in the dress's frame.
import browser
import ../camera { Camera }
import ../speck { lake_depth }
import ./pen { Pen, fill_circle, scatter, use_gradient }

// How far above the near edge of the water its far shore appears.
const shore_height = 70.0

pub fn paint_backdrop(pen: Pen, camera: Camera, surface: F64, time: F64) {
  horizon = surface - shore_height
  paint_sky(pen, camera, horizon, time)
  paint_ridge(pen, camera, horizon, 170.0, "#7a4a78")
  paint_ridge(pen, camera, horizon, 85.0, "#4d3563")
  paint_far_water(pen, camera, horizon, time)
  paint_depths(pen, camera, surface, time)
  paint_ridge(pen, camera, surface + F64(lake_depth) + 40.0, 60.0, "#0b3145")
  pen.fill_rect(camera.left, surface + F64(lake_depth) + 38.0, camera.width, camera.height)
}

fn paint_sky(pen: Pen, camera: Camera, horizon: F64, time: F64) {
  colors = ["#0c1029", "#121738", "#1b1f4a", "#2b285b", "#47346c", "#86497b", "#ec9a82"]
  use_gradient(pen, horizon - 1500.0, horizon, colors)
  pen.fill_rect(camera.left, camera.top, camera.width, horizon - camera.top + 2.0)

  pen.fill_style = "#fff6e8"
  for star in 0..150 {
    height = scatter(star, 1)
    pen.global_alpha = height * (0.55 + 0.3 * (time * 1.3 + F64(star)).sin())
    x = camera.left + scatter(star, 0) * camera.width
    fill_circle(pen, x, horizon - 350.0 - height * 1400.0, 1.2 + 1.8 * scatter(star, 2))
  }

  pen.global_alpha = 1
  paint_moon(pen, 1230.0, horizon - 1330.0)
}

fn paint_moon(pen: Pen, x: F64, y: F64) {
  pen.begin_path()
  pen.arc(x, y, 44, -1.2, 2.5)
  pen.bezier_curve_to(x + 8.0, y + 40.0, x + 40.0, y, x + 16.0, y - 41.0)
  pen.fill()
}

fn paint_ridge(pen: Pen, camera: Camera, base: F64, height: F64, color: Str) {
  pen.fill_style = color
  pen.begin_path()
  trace_across(pen, camera, x => {
    along = x / 330.0 + height
    shape = 0.28 * along.sin() + 0.2 * (along * 1.7).sin().abs() + 0.04 * (along * 9.1).sin()
    base - height * (0.7 - shape)
  })

  pen.line_to(camera.right(), base)
  pen.line_to(camera.left, base)
  pen.fill()
}

fn paint_far_water(pen: Pen, camera: Camera, horizon: F64, time: F64) {
  use_gradient(pen, horizon, horizon + shore_height, ["#c98a92", "#7f86a3", "#3f9aa3"])
  pen.fill_rect(camera.left, horizon, camera.width, shore_height + 2.0)
  pen.fill_style = "rgb(255 232 220 / 0.3)"
  for glint in 0..60 {
    x = camera.left + scatter(glint, 3) * camera.width + 16.0 * (time * 0.5 + F64(glint)).sin()
    nearness = scatter(glint, 4)
    pen.fill_rect(x, horizon + nearness * (shore_height - 6.0), 20.0 + 90.0 * nearness, 2.5)
  }
}

fn paint_depths(pen: Pen, camera: Camera, surface: F64, time: F64) {
  use_gradient(pen, surface, surface + F64(lake_depth), [
    "#16707e", "#0f5066", "#0b364f", "#071f36",
  ])
  pen.fill_rect(camera.left, surface, camera.width, camera.bottom() - surface)

  use_gradient(pen, surface, surface + 1100.0, ["rgb(190 255 240 / 0.09)", "rgb(190 255 240 / 0)"])
  for ray in 0..8 {
    x = camera.left + (F64(ray) + scatter(ray, 5)) / 7.0 * camera.width
    width = 40.0 + 120.0 * scatter(ray, 6)
    foot = x - 330.0 + 70.0 * (time * 0.3 + F64(ray)).sin()
    pen.begin_path()
    pen.move_to(x, surface)
    pen.line_to(x + width, surface)
    pen.line_to(foot + width * 2.0, surface + 1100.0)
    pen.line_to(foot, surface + 1100.0)
    pen.fill()
  }
}

// This goes over the dress, so that the part that's under looks wet.
pub fn paint_near_water(pen: Pen, camera: Camera, surface: F64, time: F64) {
  pen.fill_style = "rgb(40 190 190 / 0.14)"
  pen.fill_rect(camera.left, surface, camera.width, camera.bottom() - surface)
  pen.stroke_style = "rgb(205 255 246 / 0.85)"
  pen.line_width = 4
  pen.begin_path()
  trace_across(pen, camera, x => surface + 2.5 * (x / 55.0 + time * 1.6).sin())
  pen.stroke()
}

fn trace_across(pen: Pen, camera: Camera, height_at: fn(F64) -> F64) {
  steps = 160
  for step in 0..=steps {
    x = camera.left + camera.width * F64(step) / F64(steps)
    pen.line_to(x, height_at(x))
  }
}
