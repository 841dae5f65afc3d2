// A stroke of a tool, from its press to its release.
part of studio

// The stroke that's being made, if any.
pub var gesture: Gesture? = none

pub fn press(point: Point) {
  release()
  if not @is_dry { return }
  controls.set_salt_hint(none)
  @gesture = Gesture {
    tool: controls.tool,
    is_mirrored: controls.is_mirrored,
    before: @lake,
    start: point,
    tip: point,
  }

  drag(point)
}

pub fn drag(point: Point) {
  if edit @gesture is some(gesture) {
    // A key can pick another tool in the middle of a stroke, and the hint is then that tool's.
    if gesture.tool == controls.tool
        and hint_on_salt(controls.tool) is some(words)
        and gesture.meets_salt(point) {
      controls.set_salt_hint(words)
    }

    gesture.move_to(edit @lake, point)
  }
}

// Whatever else changes the dress calls this first, in case the pointer is still down.
pub fn release() {
  finished = @gesture.take() else return
  scraps = finished.finish(edit @lake)
  if @lake.dress == finished.before.dress { return }
  record_edit(:stroke(finished.tool), finished.before)
  show_change(scraps)
}

// A stroke that's made with the keys may still be going when the page is closed.
task release_on_leaving {
  loop {
    await Window.wait_for(["pagehide"])
    release()
  }
}

pub fn abandon_gesture() {
  if @gesture.take() is some(abandoned) { @lake = abandoned.before }
}
