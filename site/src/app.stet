import widgets/shortcuts
import widgets/toasts
import widgets/tooltips
import ./commands
import ./lake_panel { LakePanel }
import ./sewing_panel { SewingPanel }
import ./stage { Stage }

view Page() {
  var keys = shortcuts.Listener()

  // Most of the keys flip something, which shouldn't flicker while one is held.
  fn press(event: KeyEvent) {
    if @keys.press(event, commands.all) is some(chosen) and not event.repeat {
      commands.run(chosen)
    }
  }

  <main class="dark" on.keydown={press(event)}>
    <Stage/>
    <SewingPanel/>
    <LakePanel/>
    <toasts.ToastList/>
    <tooltips.Tooltips/>
  </main>
}
