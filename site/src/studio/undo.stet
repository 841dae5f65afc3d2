// The steps of Undo and Redo.
part of studio

// Each step is a whole lake, so going back can't gain or lose a speck.
data Step { lake: Lake, drawing: Sketch }

var history = History<Step>.new(max_steps: 40)

pub live can_undo = @is_dry and @history.can_undo()
pub live can_redo = @is_dry and @history.can_redo()

fn record_step(take before: Lake) {
  @history.record(Step { lake: before, drawing: saving.drawing })
}

// If saving the edit replaces another tab's drawing, that becomes a step too.
fn record_edit(change: Edit, take before: Lake) {
  record_step(before)
  if saving.after_edit(change, @lake.dress) is some(theirs) {
    @history.record(Step { lake: fresh_lake(theirs), drawing: theirs })
  }
}

pub fn undo() {
  claim never uses Storage.set_file

  retrace(:back)
}

pub fn redo() {
  claim never uses Storage.set_file

  retrace(:forward)
}

type Direction = back | forward

fn retrace(direction: Direction) {
  release()
  if not @is_dry { return }
  var step = Step { lake: @lake, drawing: saving.drawing }
  has_moved = match direction {
    :back => @history.undo(edit step)
    :forward => @history.redo(edit step)
  }

  if not has_moved { return }
  saving.after_undo_or_redo(step.drawing)
  @lake = step.lake
  show_change()
}
