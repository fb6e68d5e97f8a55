// The two sides of the argument, and the running of their trial.
import worker
import ../rules/routine { Side }
import ../trial { Door, Outcome, Play, Tally }
import ./draft { Draft, Length }
import ./kept
import ./state

pub table Party | label: Str {
  a             | "A"
  b             | "B"
}

// It starts as one long look against ten short ones.
pub var drafts = [
  Draft { openings: "1", open: Length { minutes: "10" } },
  Draft { openings: "10", open: Length { minutes: "1" } },
]

pub var outcomes: [Outcome?; 2] = [none, none]
pub var has_failed = false

// These count over all four plays, since each side is also played with its door left shut.
pub var seconds_played = 0
pub const seconds_to_play = 4 * trial.trial_seconds

// A play reports its progress this often, by its kitchen's clock.
const stride = 120

pub live sides = @drafts.filter_map(typed => typed.side())
pub live can_run = @sides.size == Party.all.size

pub fn change(party: Party, make_change: fn(edit Draft)) {
  was = copy @drafts[Int(party)]
  make_change(edit @drafts[Int(party)])
  if @drafts[Int(party)] == was { return }

  run.stop()
  @outcomes[Int(party)] = none
}

// A packing may also be deleted in another tab.
task replace_deleted_packings {
  restart on kept.known

  for party in Party.all {
    if not kept.known.has(@drafts[Int(party)].packing) { change(party, it => it.packing = :weekly) }
  }
}

pub action run() {
  skip if running

  // The picture's kitchen is only reached by sending it inputs, or by setting its speed.
  claim state.send never called and state.set_speed never called

  if not @can_run { return }
  (@seconds_played, @has_failed) = (0, false)
  _ = await all_of(Party.all, party => await try_side(party, @sides[Int(party)]))
}

fn try_side(party: Party, side: Side) {
  if await all_of(Door.all, door => await play(side, door)) is [some(used), some(left_shut)] {
    @outcomes[Int(party)] = Outcome {
      side,
      door_cost: trial.door_cost(used, left_shut),
      tally: used,
      shut_running_seconds: left_shut.running_seconds,
    }
  } else {
    @has_failed = true
  }
}

// Each play has a worker to itself, which is given nothing but the side. It's none if the browser
// couldn't start one.
fn play(side: Side, door: Door) -> Tally? {
  var player = try await worker.keep(() => Play(side, door))
  var played = 0
  while played < trial.trial_seconds {
    now = await player.run((edit it) => it.advance(stride))
    @seconds_played += now - played
    played = now
  }

  await player.run((edit it) => it.tally())
}
