// The one drawing that the browser keeps for a reload, and the rule for when it's saved.
//
// An edit saves the threads and wax of the dress as it then is, and Undo and Redo go back and forth
// between those saves. A lift, Rinse and the sponge save nothing, so that one collapse doesn't cost
// someone their drawing. All tabs share it, so each save first looks for another tab's.
import storage
import widgets/toasts
import ../dress { Dress }
import ../patterns { Pattern }
import ../sketch { Sketch }
import ../tool { Tool }

// What can lead to a save. A lift and Rinse can't, as the claims on each of them check.
pub type Edit = stroke(Tool) | new_dress

table is_saved(change: Edit) -> Bool {
  :stroke(:sponge)         => false
  :stroke(_) or :new_dress => true
}

live saved = storage.slot("sketch", Pattern.gown.sketch())

// As of this tab's latest save. The stored one differs if that failed, or another tab has saved.
pub var drawing = @saved.value

// Returns the drawing from another tab that this has replaced, if any, for Undo to bring back.
pub fn after_edit(change: Edit, dress: Dress) -> Sketch? {
  if not is_saved(change) { return none }
  replaced = drawing_from_another_tab()
  if replaced is not none {
    toasts.show(
      "That replaced a drawing from another tab. Undo brings it back.",
      kind: :warning,
      duration: 15s,
    )
  }

  @drawing = Sketch.of(dress)
  @saved.set(@drawing)
  replaced
}

// `restored` is what `drawing` was at the step that they've gone to.
pub fn after_undo_or_redo(restored: Sketch) {
  if restored != @drawing and drawing_from_another_tab() is none { @saved.set(restored) }
  @drawing = restored
}

fn drawing_from_another_tab() -> Sketch? {
  // A tab that was frozen may not have heard of a save.
  @saved.read_again()
  if @saved.found == @drawing { none } else { @saved.found }
}
