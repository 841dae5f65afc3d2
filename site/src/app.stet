import widgets/shortcuts
import widgets/toasts
import widgets/tooltips
import ./commands
import ./lake_panel { LakePanel }
import ./sewing_panel { SewingPanel }
import ./stage { Stage }

view Page() {
  var keys = shortcuts.Listener()

  <main
    class="dark"
    on.keydown={if @keys.press(event, commands.all) is some(chosen) { commands.run(chosen) }}
  >
    <Stage/>
    <SewingPanel/>
    <LakePanel/>
    <toasts.ToastList/>
    <tooltips.Tooltips/>
  </main>
}
