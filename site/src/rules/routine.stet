// A way of using the door: so many wide openings, of one length, with the first at once.
import ./packings { Packing }
import ./plan { Swing }
import ./thermostat { Dial }

pub const most_openings = 20
pub const shortest_seconds = 5
pub const longest_seconds = 1800
const latest_end = 3600

// `too_late` has the second at which it would have ended.
pub type Refusal = openings | open_length | shut_length | too_late(Int)

// A single opening has no time shut between, so two that are as long are the same routine.
pub type Routine {
  pub readonly openings: Int,
  pub readonly open_seconds: Int,
  pub readonly shut_seconds: Int,
}
  claim is_allowed(@openings, @open_seconds, @shut_seconds)
  claim if @openings == 1 { @shut_seconds == 0 }

spec fn is_allowed(openings: Int, open: Int, shut: Int) -> Bool {
  1 <= openings <= 20
    and 5 <= open <= 1800
    and (openings == 1 or 5 <= shut <= 1800)
    and openings * open + (openings - 1) * shut <= 3600
}

// All that one side of an argument is played from.
pub data Side { packing: Packing, dial: Dial, routine: Routine }

pub fn Routine.new(openings: Int, open_seconds: Int, between: Int) -> Routine {
  claim succeeds == is_allowed(openings, open_seconds, between)
  claim if succeeds {
    result.openings == openings and result.open_seconds == open_seconds
  }

  claim if succeeds and openings > 1 { result.shut_seconds == between }

  if not (1 <= openings <= most_openings) { fail Refusal.openings }
  if not is_fair_length(open_seconds) { fail Refusal.open_length }
  if openings > 1 and not is_fair_length(between) { fail Refusal.shut_length }

  shut_seconds = if openings > 1 { between } else { 0 }
  end = openings * open_seconds + (openings - 1) * shut_seconds
  if end > latest_end { fail Refusal.too_late(end) }
  Routine { openings, open_seconds, shut_seconds }
}

fn is_fair_length(seconds: Int) -> Bool { shortest_seconds <= seconds <= longest_seconds }

// The first opening has the number 0.
spec fn Routine.is_in_opening(self, number: Int, seconds: Int) -> Bool {
  0 <= seconds - number * (@open_seconds + @shut_seconds) < @open_seconds
}

// Where the door stands for the step that starts at this second.
pub fn Routine.swing_at(self, seconds: Int) -> Swing {
  // It's wide open during each of the openings, and otherwise shut.
  spec is_due = any number in 0..@openings { @is_in_opening(number, seconds) }
  claim result == (if is_due { 90 } else { 0 })

  // The fridge always has the second hour to recover in.
  claim if seconds >= 3600 { result == 0 }

  period = @open_seconds + @shut_seconds
  is_open = 0 <= seconds < @openings * period and seconds % period < @open_seconds
  prove if is_open {
    0 <= seconds / period < @openings and @is_in_opening(seconds / period, seconds)
  }

  if is_open { plan.wide_open } else { 0 }
}
