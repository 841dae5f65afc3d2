import widgets/toasts
import ./lake_panel { LakePanel }
import ./sewing_panel { SewingPanel }
import ./stage { Stage }

view Page() {
  <main class="dark">
    <Stage/>
    <SewingPanel/>
    <LakePanel/>
    <toasts.ToastList/>
  </main>
}
