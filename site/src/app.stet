// The page: the kitchen and its controls, with the instruments beside them.
import site
import widgets/dialog
import ./rules/house
import ./ui/argument { Party }
import ./ui/chart { Chart }
import ./ui/controls { Controls, ViewControls }
import ./ui/instruments { FrostNotice, HaloKey, HeatBalance, HeatKey }
import ./ui/keeping { StorageNotices }
import ./ui/openings { Openings }
import ./ui/results { Results }
import ./ui/sides { SideSettings }
import ./ui/stage { Stage }
import ./ui/state
import ./world { Snapshot }

// The ledger's 64-bit sums are far quicker as Wasm than as JavaScript.
const config = site.Config { wasm: ["site/src/sim/kitchen"] }

view Page() {
  <main class="dark">
    <hgroup>
      <h1>"Leave the Fridge Open"</h1>
      <p>
        "Drag food from the rack onto the shelves, then pull the door. "
        "Drag the air to stir it. Each second here is a minute. "
        <a href="#argument">"Settle the argument"</a>" with a fair trial."
      </p>
    </hgroup>
    <div class="kitchen">
      <Stage/>
      if state.snapshot is some(now) {
        <FrostNotice is_guarding={now.gauges.is_coil_covered and now.gauges.swing == 0}/>
        <Controls
          is_open={now.gauges.swing > 0}
          packing={now.packing}
          dial={now.gauges.dial}
          room_setting={now.gauges.room_setting}
        />
      }
    </div>
    <aside>
      <StorageNotices/>
      <ViewControls/>
      if state.snapshot is some(now) { <Instruments now={now}/> }
    </aside>
    <Argument/>
    <dialog.ConfirmDialog/>
  </main>
}

view Argument() {
  <section id="argument">
    <hgroup>
      <h2>"Settle the argument"</h2>
      <p>
        "Each side gets two kitchen hours from a fresh start, with the sensor in its usual place "
        "and the room at {house.usual_room_setting}°C."
      </p>
    </hgroup>
    <div class="parties">
      for party in Party.all { <SideSettings party={party}/> }
    </div>
    <Results/>
  </section>
}

view Instruments(now: Snapshot) {
  <section>
    <h2>"The air on each shelf, over an hour"</h2>
    <Chart samples={now.history} warmest_setting={now.warmest_setting}/>
  </section>
  <section>
    <h2>"Where the heat goes"</h2>
    <HeatBalance motor_work={now.gauges.motor_work} given_at_rear={now.gauges.given_at_rear}/>
  </section>
  <section><HaloKey/></section>
  if state.lens is :heat { <section><HeatKey/></section> }
  <section>
    <h2>"Latest openings"</h2>
    if now.openings.is_empty() {
      <small class="muted">"Nobody has opened the door yet."</small>
    } else {
      <Openings openings={now.openings}/>
    }
  </section>
}
