// Draws hundreds of packings, rooms and rhythms, with the dial at 3 or above, and plays each for
// two hours. It fails if a food comes within a degree of freezing. The gate leaves it out, since it
// takes five minutes or so:
//
//     stet build slow/own_packings.stet && tmp/own_packings
import parallel
import random
import ../site/src/rules/foods { Kind }
import ../site/src/rules/materials { degree }
import ../site/src/rules/packings { Contents, Kept, Packed }
import ../site/src/rules/plan { Spot }
import ../site/src/rules/stacking
import ../site/src/sim/kitchen

const trial_count = 240

// Light foods chill the fastest, so they're drawn more often. So is the back of Bottom, where the
// duct drains. Every other packing plugs a gap by the door, which stalls the fan's draft.
fn draw_contents(edit rng: random.Rng) -> Contents {
  var contents = List<Packed>()
  if rng.below(2) == 0 {
    plug = [Kind.pizza, :leftovers, :eggs, :soup][rng.below(4)]
    contents.push(Packed {
      kind: plug,
      space: plug.standing(47 - plug.width, 23 + 15 * rng.below(3)),
    })
  }

  kinds = Kind.all[..] + [Kind.lettuce, :lettuce, :cheese, :jam, :jam]
  for _ in 0..=rng.below(14) {
    kind = kinds[rng.below(kinds.size)]
    corner = if rng.below(3) == 0 {
      Spot { x: 17 + rng.below(5), y: 55 + rng.below(8) }
    } else {
      Spot { x: 17 + rng.below(24), y: 9 + rng.below(54) }
    }

    space = stacking.landing(kind.held_at(corner), contents.map(item => item.space)) else continue
    if plan.interior.holds(space) { contents.push(Packed { kind, space }) }
  }

  Contents.of(contents) else panic("food only lands where it can stand")
}

// Gives the lowest that any food fell. Trials are drawn from their numbers.
fn coldest_in(number: Int) -> Int {
  var rng = random.new(u64(number))
  packing = packings.Packing.kept(Kept { name: "Drawn", contents: draw_contents(edit rng) })
  dial = [3, 3, 3, 4, 4, 5 + rng.below(3)][rng.below(6)]
  var fridge = kitchen.packed(packing, dial, [15, 21, 30][rng.below(3)]), coldest = dial * degree
  swing = if rng.below(3) > 0 { 90 } else { 1 + rng.below(30) }
  (open, shut) = (5 + rng.below(400), 5 + rng.below(1600))
  for second in 0..7200 {
    fridge.swing_door(if second % (open + shut) < open { swing } else { 0 })
    fridge.step()
    for item in fridge.food_readings() { coldest = min(coldest, item.temperature) }
  }

  coldest
}

fn main() -> u8 {
  outcomes = parallel.filled_by(trial_count, coldest_in)
  for number, coldest in outcomes {
    Console.print("Trial {number}: the coldest food reached {coldest}")
    if coldest < degree { Log.line("FAILED: trial {number}") }
  }

  if outcomes.all(coldest => coldest >= degree) { 0 } else { 1 }
}
