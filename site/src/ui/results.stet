// The button that runs the trial, and what the trial found.
import fields
import icons { Icon }
import extra/data_table
import ../rules/foods
import ../trial { Outcome, Peak }
import ./argument
import ./verdict { Basis }
import ./words

table Figure    | label: Str {
  door_cost     | "The door's cost"
  cost_in_all   | "Cost in all"
  motor         | "Motor used"
  first_to_warm | "First to warm"
  recovery      | "Cold again in"
  warmest       | "Warmest food"
  longest_warm  | "Longest time above {foods.warm_degrees}°C"
}

fn Figure.text_for(self, outcome: Outcome) -> Text {
  tally = outcome.tally
  match self {
    :door_cost => words.energy(outcome.door_cost)
    :cost_in_all => words.energy(tally.cost_in_all())
    :motor => words.energy(tally.motor_work)
    :first_to_warm => tally.first_to_warm?.label else "None"
    :recovery => tally.recovery_seconds.map(words.exact_span) else "Not by the end"
    :warmest => tally.warmest.map(describe) else "No food"
    :longest_warm if tally.longest_warm_seconds == 0 => "None"
    :longest_warm => words.total_span(tally.longest_warm_seconds)
  }
}

fn describe(peak: Peak) -> Text {
  "{peak.kind.label} on {peak.level.label}, {words.degrees(peak.temperature)}"
}

table figure_for(basis: Basis) -> Figure {
  :door_cost   => :door_cost
  :cost_in_all => :cost_in_all
}

// `is_deciding` is true of the figure that the verdict goes by.
pub data Row { figure: Text, a: Text, b: Text, is_deciding: Bool }
pub Row is fields.Fields

fn row_for(figure: Figure, outcomes: [Outcome?], basis: Basis?) -> Row {
  cells = outcomes.map(outcome => outcome.map(it => figure.text_for(it)) else "–")
  Row {
    figure: figure.label,
    a: cells[0],
    b: cells[1],
    is_deciding: basis.map(figure_for) == figure,
  }
}

pub view Results() {
  live columns = [
    data_table.column("figure", "In two hours", sortable: false),
    data_table.column("a", "Side A", sortable: false),
    data_table.column("b", "Side B", sortable: false),
  ]
  live found = if argument.outcomes is [some(a), some(b)] { verdict.between(a, b) } else { none }
  live rows = Figure.all.map(figure => row_for(figure, argument.outcomes, @found?.basis))
  live table = data_table.table(@rows, row => row.figure, @columns)

  <div class="results">
    <RunControls/>
    <div role="status">
      if @found is some(found) {
        <p class="verdict" class.warning={found.is_unfair}>{found.sentence}</p>
        for warning in found.warnings { <p class="verdict warning">{warning}</p> }
      }
    </div>
    <data_table.Table table={@table} label="Results" class="figures" cards={false}>
      view cell(row, field) {
        text = @table.cell_text(row, field)
        if row.is_deciding and field != "figure" { <strong>{text}</strong> } else { {text} }
      }
    </data_table.Table>
    <small class="muted">
      "The door's cost is the motor's work beyond that of the same fridge left shut, plus half of "
      "the extra heat still inside, since the motor spends one unit to remove two."
    </small>
    <small class="muted">
      "The cost in all is all of the motor's work, plus half of the heat gained inside since the "
      "start, or less half of the heat lost."
    </small>
  </div>
}

// Run and Stop are one button, so that it keeps the focus.
view RunControls() {
  live is_running = argument.run.running

  <div class="row">
    <button
      class="primary"
      disabled={not argument.can_run}
      on.click={if @is_running { argument.run.stop() } else { argument.run() }}
    >
      if @is_running { <Icon name={icons.square}/>"Stop" } else { <Icon name={icons.play}/>"Run" }
    </button>
    if @is_running {
      <progress
        aria-label="Progress"
        max={argument.seconds_to_play}
        value={argument.seconds_played}
      ></progress>
    }
  </div>
  if argument.has_failed {
    <p class="alert danger" role="alert">
      "The trial couldn't start. Check your connection, and run it again."
    </p>
  }
}
