// The packings and the door's rhythms that the tests share with the scripts in slow/, which can't
// import a .tests file. The page has no use for them.
import random
import ../rules/foods { Kind }
import ../rules/packings { Contents, Kept, Packed, Packing }
import ../rules/plan { Rect, Spot, Swing }
import ../rules/stacking

// The door opens at once, and again in this rhythm. Unlike a side's routine, it may be left ajar
// and go on for ever. Its times are in seconds.
pub data Rhythm {
  swing: Swing = plan.wide_open,
  open: Int,
  shut: Int,
  most_openings: Int = Int.max_value(),
}

pub fn Rhythm.swing_at(self, second: Int) -> Swing {
  period = @open + @shut
  if second % period < @open and second / period < @most_openings { @swing } else { 0 }
}

pub fn own_packing(contents: [Packed]) -> Packing {
  :kept(Kept { name: "Mine", contents: Contents.of(contents) else panic("it can't stand") })
}

// Each food is given by its left and its bottom, as a kept packing has them.
pub fn standing(places: [(Kind, Int, Int)]) -> List<Packed> {
  places.map(((kind, left, bottom)) => Packed { kind, space: kind.standing(left, bottom) })
}

// ## Drawn at random
// README.md has margins for what the seeds draw today, so keep the order of the draws.

pub fn random_spot(edit rng: random.Rng, space: Rect) -> Spot {
  Spot { x: space.left + rng.below(space.width()), y: space.top + rng.below(space.height()) }
}

fn one_of(edit rng: random.Rng, kinds: [Kind]) -> Kind { kinds[rng.below(kinds.size)] }

// Each of these can plug the gap between a shelf and the door, which stalls the fan's draft.
const plugs: List<Kind> = [:pizza, :leftovers, :eggs, :soup]

// Lets go of a food by its top left corner, and adds it if it lands in the fridge.
fn drop_in(edit contents: List<Packed>, kind: Kind, corner: Spot) {
  space = stacking.landing(kind.held_at(corner), contents.map(item => item.space)) else return
  if plan.interior.holds(space) { contents.push(Packed { kind, space }) }
}

// One food plugs the gap by the Lower shelf. A light one is heaped at the back of Bottom, where the
// duct drains, and a few more are anywhere.
pub fn awkward_packing(edit rng: random.Rng) -> Packing {
  var contents = List<Packed>()
  plug = one_of(edit rng, plugs)
  drop_in(edit contents, plug, Spot { x: 47 - plug.width, y: 53 - plug.height })
  drop_in(edit contents, one_of(edit rng, [:jam, :leftovers]), Spot { x: 19 + rng.below(3), y: 63 })
  drop_in(edit contents, one_of(edit rng, [:lettuce, :cheese]), Spot {
    x: 18 + rng.below(3),
    y: 57,
  })

  for _ in 0..rng.below(6) {
    drop_in(edit contents, one_of(edit rng, Kind.all), random_spot(edit rng, plan.interior))
  }

  own_packing(contents)
}

// It has 1 to 15 foods, and half the time a plug by any shelf. Light foods chill the fastest, so
// they're drawn more often, and so is the back of Bottom.
pub fn varied_packing(edit rng: random.Rng) -> Packing {
  var contents = List<Packed>()
  if rng.below(2) == 0 {
    plug = one_of(edit rng, plugs)
    contents.extend(standing([(plug, 47 - plug.width, 23 + 15 * rng.below(3))]))
  }

  (back_of_bottom, anywhere) = (plan.rect(17, 55, 5, 8), plan.rect(17, 9, 24, 54))
  for _ in 0..=rng.below(14) {
    kind = one_of(edit rng, Kind.all[..] + [Kind.lettuce, :lettuce, :cheese, :jam, :jam])
    corners = if rng.below(3) == 0 { back_of_bottom } else { anywhere }
    drop_in(edit contents, kind, random_spot(edit rng, corners))
  }

  own_packing(contents)
}
