// Saves a picture of the dress, which has the same size on every screen.
import browser
import widgets/toasts
import ./camera { Camera }
import ./grid { cell_count, cell_size }
import ./paint/layer { Layer }
import ./paint/scene { Scene }
import ./studio

// These are in cells.
const width = 180
const height = 235

pub action save() {
  skip if running

  camera = Camera.fitting(F64(width * cell_size), F64(height * cell_size))
  pen = Layer(width, height, cell_size).pen
  pen.translate(-camera.left, -camera.top)
  var scene = Scene()
  scene.show_dress(studio.lake, List.filled(cell_count, false), cell_size)
  scene.paint(pen, camera, studio.lake, studio.winch.level, 0.0)

  if await pen.canvas.blob("image/png") is some(png) {
    Files.download(File([png], "salt-dress.png", type: "image/png"))
  } else {
    toasts.show("This browser couldn't make the picture.", kind: :error)
  }
}
