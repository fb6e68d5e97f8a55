// Where a food comes to rest when it's let go.
import ./plan { Rect }

// What food can stand on, besides other food.
const surfaces: List<Rect> = plan.walls[..] + plan.shelves + [plan.table_top, plan.floor]

const fixtures: List<Rect> = surfaces + plan.out_of_reach + [plan.door]

fn rests_on(food: Rect, support: Rect) -> Bool {
  food.bottom == support.top and 2 * support.left < food.left + food.right < 2 * support.right
}

// Whether there's something right under the food's middle.
pub fn is_supported(food: Rect, others: [Rect]) -> Bool {
  surfaces.any(surface => rests_on(food, surface)) or others.any(other => rests_on(food, other))
}

pub spec fn are_apart(a: Rect, b: Rect) -> Bool {
  a.right <= b.left or b.right <= a.left or a.bottom <= b.top or b.bottom <= a.top
}

// Whether there's a gap of at least a cell between the food and each coil.
pub spec fn keeps_off_coils(food: Rect) -> Bool {
  every coil in [plan.cooling_coil, plan.rear_coil] {
    food.right < coil.left
      or coil.right < food.left
      or food.bottom < coil.top
      or coil.bottom < food.top
  }
}

pub fn is_clear(food: Rect, others: [Rect]) -> Bool {
  claim if result { plan.room.holds(food) and keeps_off_coils(food) }
  claim if result {
    every other in others { are_apart(other, food) }
  }

  claim if result {
    are_apart(plan.door, food) and every wall in plan.walls { are_apart(wall, food) }
  }

  plan.room.holds(food)
    and not fixtures.any(fixture => fixture.overlaps(food))
    and not others.any(other => other.overlaps(food))
}

// The resting place that's easiest to reach from where the food is held, if there's room anywhere.
pub fn landing(held: Rect, others: [Rect]) -> Rect? {
  claim if result is some(spot) { is_clear(spot, others) and is_supported(spot, others) }
  claim if result is some(spot) { spot.is_as_big_as(held) }

  perches(held, surfaces + others)
    .sorted_by(spot => effort(held, spot))
    .first_where(spot => is_clear(spot, others) and is_supported(spot, others))
}

// Every place where the food would touch the top of one of the supports.
fn perches(held: Rect, supports: [Rect]) -> List<Rect> {
  claim every spot in result { spot.is_as_big_as(held) }

  var spots = List<Rect>()
  for support in supports {
    for left in support.left - held.width()..support.right {
      spots.push(plan.rect(left, support.top - held.height(), held.width(), held.height()))
    }
  }

  spots
}

// Food would much rather fall than slide or climb, unless it's only by a cell or two.
fn effort(from: Rect, to: Rect) -> Int {
  (slide, fall) = (to.left - from.left, to.top - from.top)
  slide * slide + (if fall < 0 { fall * fall } else { 3 * fall })
}

// Where a food ends up when what it stood on is taken away. It goes a cell at a time, so it passes
// through nothing. If it's caught by one end and can't slide either way, it stays wedged there.
pub fn tumble(from: Rect, others: [Rect]) -> Rect {
  proved require from.left < from.right and from.top < from.bottom
  claim may_fall(from, result) and (result == from or is_clear(result, others))

  var at = from
  while not is_supported(at, others) {
    (left, right) = (slide_off(at, -1, others), slide_off(at, 1, others))
    at = [left, right].filter_map(way => way).min_by(way => (way.left - at.left).abs()) else break
  }

  at
}

// Slides a food one way, until it drops by a cell or has something under its middle.
fn slide_off(from: Rect, way: Int, others: [Rect]) -> Rect? {
  proved require from.left < from.right and from.top < from.bottom and -1 <= way <= 1
  claim if result is some(to) { may_fall(from, to) and is_clear(to, others) }

  var at = from
  loop {
    if is_clear(at.moved(0, 1), others) { return at.moved(0, 1) }
    at = at.moved(way, 0)
    if not is_clear(at, others) { return none }
    if is_supported(at, others) { return at }
  }
}

// Whether it's no higher than it was, and still in the fridge if that's where it was.
pub spec fn may_fall(from: Rect, to: Rect) -> Bool {
  to.is_as_big_as(from)
    and to.top >= from.top
    and if plan.interior.holds(from) { plan.interior.holds(to) }
}
