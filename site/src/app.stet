// The page: the stage, with its words and controls on top.
import ./stage { Stage }

view Page() {
  <main class="dark">
    <Stage/>
  </main>
}
