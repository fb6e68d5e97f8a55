// The air's flow, kept as a stream function: a height at each corner between cells, such that the
// air that crosses a cell's side is the difference between the heights at its ends. Whatever the
// heights are, as much air leaves a cell as enters it. All the corners of one solid share a height,
// so no air passes through it either.
import ../rules/plan { columns, places }

// A corner has the index of the place below it and to its right. Those on the room's right edge
// share an index with those on its left, which is harmless since both belong to the room's walls.
pub const corners = places + columns + 1

// Moving each height further than it needs to go makes the whole field settle much sooner.
const overshoot: F32 = 1.8

// A solid that the air can go around. `open_edges` counts the edges that lead away from it.
type Island { corners: List<Size>, open_edges: Int }

// The room's walls, and whatever touches them, stay at height zero.
pub type Stream {
  heights: List<F32>,
  last_heights: List<F32>,
  is_free: List<Bool>,
  islands: List<Island> = [],
}

pub fn Stream.new() -> Stream {
  still = List.filled(corners, F32(0))
  Stream { heights: still, last_heights: still, is_free: List.filled(corners, false) }
}

// The flow to the right through a place's left side, in cells a step.
pub fn Stream.rightward(self, place: Size) -> F32 { @heights[place + columns] - @heights[place] }

// The flow down through a place's top.
pub fn Stream.downward(self, place: Size) -> F32 { @heights[place] - @heights[place + 1] }

// Finds the solids again, after one has moved.
pub fn Stream.reshape(edit self, is_air: [Bool]) {
  @islands.clear()
  @is_free.fill(true)
  for corner in @join(room_corners(), is_air) { @heights[corner] = 0 }

  for place in 0..places {
    if is_air[place] or not @is_free[place] { continue }
    members = @join([place], is_air)
    height = @heights[place]
    for corner in members { @heights[corner] = height }
    @islands.push(Island { open_edges: count_open_edges(members), corners: members })
  }
}

fn room_corners() -> List<Size> {
  var found = List<Size>()
  for corner in 0..corners {
    if corner < columns or corner >= places or corner % columns == 0 { found.push(corner) }
  }

  found
}

// Marks these corners as solid, with all that solid cells join them to, and returns the lot.
fn Stream.join(edit self, take waiting: List<Size>, is_air: [Bool]) -> List<Size> {
  var joined = List<Size>()
  while waiting.pop() is some(corner) {
    if not @is_free[corner] { continue }
    @is_free[corner] = false
    joined.push(corner)
    for back in [0, 1, columns, columns + 1] {
      place = corner - back
      if is_air.get(place) == false {
        waiting.extend([place, place + 1, place + columns, place + columns + 1])
      }
    }
  }

  joined
}

fn count_open_edges(members: [Size]) -> Int {
  inside = Set.of(members)
  members.sum(corner => [-1, 1, -columns, columns].count(way => not inside.has(corner + way)))
}

// Moves toward the flow that has this spin at each corner. It begins by guessing that each height
// keeps changing as it has been, so that a few sweeps are enough.
pub fn Stream.follow(edit self, spin: [F32]) {
  for corner in 0..corners {
    height = @heights[corner]
    @heights[corner] += (height - @last_heights[corner]) * 0.9
    @last_heights[corner] = height
  }

  for _ in 0..8 { @sweep(spin) }
}

// The same after a sudden change, when the last step is no guide.
pub fn Stream.settle(edit self, spin: [F32]) {
  for _ in 0..120 { @sweep(spin) }
  @last_heights = @heights
}

fn Stream.sweep(edit self, spin: [F32]) {
  relax_free_corners(edit @heights, @is_free, spin)
  for island in @islands {
    var pull: F32 = 0
    for corner in island.corners { pull += imbalance(@heights, spin, corner) }
    rise = pull * overshoot / F32(island.open_edges)
    for corner in island.corners { @heights[corner] += rise }
  }
}

// It takes every other corner at a time, so that the processor needn't wait for one to do the next.
fn relax_free_corners(edit heights: [F32], is_free: [Bool], spin: [F32]) {
  require heights.size == corners, is_free.size == corners, spin.size == corners

  for first in columns..columns + 2 {
    for corner in first..places by 2 {
      if is_free[corner] {
        heights[corner] += imbalance(heights, spin, corner) * (overshoot / 4)
      }
    }
  }
}

inline fn imbalance(heights: [F32], spin: [F32], corner: Size) -> F32 {
  beside = heights[corner - 1] + heights[corner + 1]
  above_and_below = heights[corner - columns] + heights[corner + columns]
  beside + above_and_below + spin[corner] - 4 * heights[corner]
}
