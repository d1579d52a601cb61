// The page.
import widgets/tooltips { Tooltips }
import ./panel { Panel }
import ./stage { Stage }

view Page() {
  <main class="dark">
    <Stage/>
    <Panel/>
    <Tooltips/>
  </main>
}
