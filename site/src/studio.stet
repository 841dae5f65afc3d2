// The lake that the page shows, with its dress, and the ways to change the whole dress at once.
// Only this module can change that lake, so its other jobs are parts of it.
import random { Rng }
import extra/undo { History }
import ./dress { Scrap }
import ./grid { Point }
import ./handwork { Gesture }
import ./keepsake { Keepsake }
import ./lake { Lake, max_depth }
import ./name { Name }
import ./outlook { Outlook }
import ./sketch { Sketch }
import ./studio/controls
import ./studio/saving { Edit }
import ./tool { hint_on_salt }
import ./winch { Phase, Winch }

part studio/advice, studio/dipping, studio/strokes, studio/undo

pub var lake = fresh_lake(saving.drawing)
var unshown_scraps: List<Scrap> = []

pub live can_rinse = @is_dry and @lake.dress.salt + @lake.fallen > 0
pub live can_keep = @is_dry and (@outlook.has_thread or @lake.dress.salt > 0)

fn new_rng() -> Rng { random.new(Random.below(1 << 30)) }

fn fresh_lake(sketch: Sketch) -> Lake {
  var rng = new_rng()
  Lake(sketch.to_dress(), edit rng)
}

// Hangs up another dress, and dissolves all the salt again.
pub fn start_from(sketch: Sketch) { change_dress(fresh_lake(sketch)) }

pub fn hang_up(kept: Keepsake) {
  var rng = new_rng()
  change_dress(kept.to_lake(edit rng))
}

fn change_dress(take next: Lake) {
  release()
  if not @is_dry { return }
  record_edit(:new_dress, replace(edit @lake, next))
  show_change()
}

// A copy of the dress as it is now, if it can be kept.
pub fn keepsake(title: Name) -> Keepsake? {
  release()
  if not @can_keep { return none }
  Keepsake(title, @lake.dress, @lake.fallen) catch _ { panic("a dry dress should hold its salt") }
}

pub fn rinse() {
  claim never uses Storage.set except [release]

  release()
  if not @is_dry { return }
  rinsed = fresh_lake(Sketch.of(@lake.dress))
  record_step(replace(edit @lake, rinsed))
  show_change()
}

// Brings the advice up to date once the dry dress has changed, and has what fell be seen to fall.
fn show_change(take fallen: List<Scrap> = []) {
  renew_advice(fallen)
  @unshown_scraps.append(fallen)
}

// Whatever has fallen since the last call.
pub fn take_scraps() -> List<Scrap> { replace(edit @unshown_scraps, []) }
