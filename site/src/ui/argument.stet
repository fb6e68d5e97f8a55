// The two sides of the argument.
import ./draft { Draft, Length }
import ./kept

pub table Party | label: Str {
  a             | "A"
  b             | "B"
}

// It starts as one long look against ten short ones.
pub var drafts = [
  Draft { openings: "1", open: Length { minutes: "10" } },
  Draft { openings: "10", open: Length { minutes: "1" } },
]

pub fn change(party: Party, make_change: fn(edit Draft)) { make_change(edit @drafts[Int(party)]) }

// A packing may also be deleted in another tab.
task replace_deleted_packings {
  restart on kept.known

  for party in Party.all {
    if not kept.known.has(@drafts[Int(party)].packing) { change(party, it => it.packing = :weekly) }
  }
}
