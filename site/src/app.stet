import ./lake_panel { LakePanel }
import ./stage { Stage }

view Page() {
  <main class="dark">
    <Stage/>
    <LakePanel/>
  </main>
}
