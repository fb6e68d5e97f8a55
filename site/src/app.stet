// The page: the kitchen and its controls, with the instruments beside them.
import site
import ./ui/stage { Stage }
import ./ui/state

const config = site.Config { wasm: ["site/src/sim/kitchen"] }

view Page() {
  <main class="dark">
    <div class="play">
      <Stage/>
      if state.snapshot is some(now) {
        <button class="primary" on.click={state.send(:toggle_door)}>
          if now.gauges.swing > 0 { "Shut the door" } else { "Open the door" }
        </button>
      }
    </div>
    <aside><h1>"Leave the Fridge Open"</h1></aside>
  </main>
}
