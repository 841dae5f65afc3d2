import random
import ./samples { plumb_line, sew_across, sew_down }

test "cutting one of two threads snaps the other, if it can't carry the load alone" {
  var dress = plumb_line(180)
  sew_down(edit dress, 100, 17, 180)
  sew_across(edit dress, 180, 80, 100)
  var rng = random.new(1)
  var lake = Lake(dress, edit rng)
  lake.set_depth(100)
  while lake.dress.salt < 600 { lake.tick(edit rng) }
  expect lake.drain().is_empty()

  spot = Point { x: 804, y: 400 }
  var snip = Gesture { tool: :snip, is_mirrored: false, before: lake, start: spot, tip: spot }
  snip.move_to(edit lake, spot)
  _ = snip.finish(edit lake)
  expect lake.dress.salt == 0 and lake.fallen >= 600
}
