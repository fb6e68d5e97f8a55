// The table of the latest times that the door was opened.
import fields
import extra/data_table
import ../journal { Opening }
import ./words

pub data Row { id: Text, packing: Text, open: Text, first: Text, recovery: Text, motor: Text }
pub Row is fields.Fields

fn row_for(opening: Opening) -> Row {
  Row {
    id: "{opening.number}",
    packing: opening.packing?.label() else "Your own",
    open: words.opening_span(opening.open_seconds),
    first: opening.first_to_warm?.label else "None",
    recovery: recovery_of(opening),
    motor: words.energy(opening.motor_work),
  }
}

fn recovery_of(opening: Opening) -> Text {
  match opening.stage {
    :open => "…"
    :recovering => "{words.rough_span(opening.recovery_seconds)}…"
    :recovered => words.exact_span(opening.recovery_seconds)
    :cut_short => "Cut short"
  }
}

pub view Openings(openings: List<Opening>) {
  live columns = [
    data_table.column("packing", "Packing", sortable: false),
    data_table.column("open", "Open for", sortable: false),
    data_table.column("first", "First to warm", sortable: false),
    data_table.column("recovery", "Cold again in", sortable: false),
    data_table.column("motor", "Motor used", sortable: false),
  ]
  live table = data_table.table(openings.map(row_for), row => row.id, @columns)

  <data_table.Table table={@table} label="Openings" class="openings" cards={false}/>
  <small class="muted">
    "These rows aren't a fair comparison, since each depends on the dial, the room, the motor's "
    "cycle and what came before. "
    "Cold again means that every shelf has stayed no more than {journal.recovery_degrees}° above "
    "the thermostat for {journal.recovery_minutes} minutes on end, with the door shut. "
    "The time and the motor count up to the start of those minutes, and “…” shows until they end."
  </small>
}
