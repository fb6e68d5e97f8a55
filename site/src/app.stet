// The page: the kitchen and its controls, with the instruments beside them.
import site
import ./ui/controls { Controls }
import ./ui/stage { Stage }
import ./ui/state

const config = site.Config { wasm: ["site/src/sim/kitchen"] }

view Page() {
  <main class="dark">
    <div class="play">
      <Stage/>
      if state.snapshot is some(now) {
        <Controls is_open={now.gauges.swing > 0} packing={now.packing} dial={now.gauges.dial}/>
      }
    </div>
    <aside><h1>"Leave the Fridge Open"</h1></aside>
  </main>
}
