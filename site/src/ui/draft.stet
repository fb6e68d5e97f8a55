// A side as it has been typed, which may not be a routine yet.
import ../rules/packings { Packing }
import ../rules/routine { Refusal, Routine, Side }
import ../rules/thermostat { Dial }
import ./words

pub data Length { minutes: Text, seconds: Text = "0" }

pub data Draft {
  packing: Packing = :weekly,
  dial: Dial = thermostat.usual_dial,
  openings: Text,
  open: Length,
  shut: Length = Length { minutes: "5" },
}

pub type Checked = allowed(Side) | refused(Text)

pub fn Draft.check(self) -> Checked {
  habit = @routine() catch refusal { return :refused(reason_for(refusal)) }
  :allowed(Side { packing: @packing, dial: @dial, routine: habit })
}

pub fn Draft.side(self) -> Side? {
  if @check() is :allowed(side) { side } else { none }
}

// A single opening has no time shut between, so whatever is typed for that doesn't count.
pub fn Draft.is_single(self) -> Bool { whole_number(@openings) == 1 }

fn Draft.routine(self) -> Routine {
  openings = whole_number(@openings) else fail Refusal.openings
  open = @open.in_seconds() else fail Refusal.open_length
  shut = if @is_single() { 0 } else { @shut.in_seconds() else fail Refusal.shut_length }
  Routine(openings, open, shut)
}

fn Length.in_seconds(self) -> Int? {
  (try (try whole_number(@minutes)).checked_mul(60)).checked_add(try whole_number(@seconds))
}

// A blank field counts as zero.
fn whole_number(typed: Str) -> Int? {
  if typed.is_blank() { 0 } else { typed.trim().parse_digits(10) }
}

fn reason_for(refusal: Refusal) -> Text {
  lengths =
    "{words.rough_span(routine.shortest_seconds)} to {words.rough_span(routine.longest_seconds)}"
  match refusal {
    :openings => "There must be 1 to {routine.most_openings} openings."
    :open_length => "Each opening must last {lengths}, in whole numbers."
    :shut_length => "The time shut between must be {lengths}, in whole numbers."
    :too_late(end) => "It must end within the first hour, but would take {words.exact_span(end)}."
  }
}
