import widgets/dialog
import widgets/shortcuts
import widgets/toasts
import widgets/tooltips
import ./commands
import ./double_clicks
import ./handwork { Gesture }
import ./lake { Lake }
import ./lake_panel { LakePanel }
import ./sewing_panel { SewingPanel }
import ./stage { Stage }
import ./studio
import ./studio/saving
import ./wardrobe

// No handler goes around the claims of the tools or the winch.
claim never uses Lake.sew except [Gesture.move_to, Gesture.finish]
claim never uses Lake.wax except [Gesture.move_to]
claim never uses Lake.cut except [Gesture.move_to]
claim never uses Lake.wipe except [Gesture.move_to]
claim never uses Lake.drop_loosened_pieces except [Gesture.finish]
claim never uses Lake.drain except [studio.turn_winch]
claim never uses Lake.set_depth except [studio.turn_winch]
claim never uses Lake.tick except [studio.pass_time]

// Only the first two save the drawing, and each first looks for another tab's.
claim never uses Storage.set except [
  saving.after_edit,
  saving.after_undo_or_redo,
  wardrobe.store_new,
  wardrobe.store_name,
  wardrobe.erase,
]

// Only Keep and a file add to the wardrobe, only Rename changes a dress, and only Remove takes one
// out.
claim never uses Storage.set_file except [wardrobe.store_new, wardrobe.store_name, wardrobe.erase]
claim never uses wardrobe.store_new except [wardrobe.keep]
claim never uses wardrobe.store_name except [wardrobe.rename]
claim never uses wardrobe.erase except [wardrobe.remove]
claim before wardrobe.erase(_) { dialog.confirm returned true }

view Page() {
  var keys = shortcuts.Listener()

  // Most of the keys flip something, which shouldn't flicker while one is held.
  fn press(event: KeyEvent) {
    if @keys.press(event, commands.all) is some(chosen) and not event.repeat {
      commands.run(chosen)
    }
  }

  <main class="dark" on.keydown={press(event)} on.mount={double_clicks.watch()}>
    <Stage/>
    <SewingPanel/>
    <LakePanel/>
    <dialog.ConfirmDialog/>
    <toasts.ToastList/>
    <tooltips.Tooltips/>
  </main>
}
