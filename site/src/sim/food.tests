import random
import ../rules/plan { Spot }

const solids: List<Rect> = plan.walls[..] + plan.shelves + plan.panels + [plan.door, plan.table_top]

// Whether a food could get from one space to another a cell at a time, by going down or sideways,
// and never through a shelf, a wall or the door.
fn could_fall(from: Rect, to: Rect) -> Bool {
  var seen = Set<Rect>(), waiting: List<Rect> = [from]
  while waiting.pop() is some(at) {
    if at == to { return true }
    is_blocked = not plan.room.holds(at) or solids.any(solid => solid.overlaps(at))
    if is_blocked or seen.has(at) { continue }
    seen.add(at)
    for (x, y) in [(-1, 0), (1, 0), (0, 1)] {
      waiting.push(plan.rect(at.left + x, at.top + y, at.width(), at.height()))
    }
  }

  false
}

test "whichever food is taken from any heap, the rest only fall, and none is lost or left in the air" {
  set_time_limit(5m)
  var rng = random.new(u64(each(0..20))), heap = List<Food>()
  for slot in 0..30 {
    kind = Kind.all[rng.below(Kind.all.size)]
    corner = Spot { x: 17 + rng.below(25), y: 9 + rng.below(55) }
    let_fall(edit heap, Food { slot, kind, space: kind.held_at(corner) })
  }

  expect heap.size == 30
  for _ in 0..15 {
    _ = heap.remove(rng.below(heap.size))
    before = copy heap
    settle(edit heap)
    expect heap.size == before.size
    for was in before {
      now = heap.first_where(item => item.slot == was.slot)?.space else panic("a food is lost")
      others = standing_spaces(heap.filter(item => item.slot != was.slot))
      expect could_fall(was.space, now) and stacking.is_clear(now, others)
      expect not stacking.is_clear(
        plan.rect(now.left, now.top + 1, now.width(), now.height()),
        others,
      )
    }
  }
}
