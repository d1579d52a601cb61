// The page.
import ./panel { Panel }
import ./stage { Stage }

view Page() {
  <main class="dark">
    <Stage/>
    <Panel/>
  </main>
}
