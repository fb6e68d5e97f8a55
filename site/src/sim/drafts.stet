// Works out how much heat the wind carries from cell to cell. It only proposes amounts, and the
// ledger moves them, so no rounding here can make or lose any.
import ../rules/ledger { Ledger, differs_only_in_air }
import ../rules/materials { Material, degree }
import ../rules/plan { columns, places }
import ./wind { Wind }

const heat_per_degree = F32(Material.air.capacity * degree)

// Even still air swaps this share of itself with each neighbor in a step.
const mixing: F32 = 0.007

// Air that went further than this at once could leave a cell colder or warmer than any around it.
const longest_move: F32 = 0.7

// The air's temperature at each place. Where there's a solid, the number means nothing.
pub fn air_degrees(ledger: Ledger) -> List<F32> {
  ledger.cells[..places].map(cell => F32(cell.heat) / heat_per_degree)
}

pub fn blow(edit ledger: Ledger, wind: Wind, is_air: [Bool]) {
  claim differs_only_in_air(old ledger, ledger) and ledger.lost_to_house == old ledger.lost_to_house
  claim before Ledger.carry(_, heats, stride) { stay_in_open_air(heats, stride, is_air) }

  moves = 1 + (wind.top_speed() / longest_move).to_int_clamped(0, 15)
  share = 1 / F32(moves)
  for _ in 0..moves {
    ledger.carry(amounts(air_degrees(ledger), wind.rightward, is_air, 1, share), 1)

    // Until the air has moved up and down as well, some cells hold more of it than others.
    var degrees = air_degrees(ledger)
    for place in 0..places {
      degrees[place] /= 1 + (wind.rightward[place] - wind.rightward[place + 1]) * share
    }

    ledger.carry(amounts(degrees, wind.downward, is_air, columns, share), columns)
  }
}

// Whether heat only passes between places that share a side, with open air in both.
spec fn stay_in_open_air(heats: [Int], stride: Int, is_air: [Bool]) -> Bool {
  every from, heat in heats {
    to = from + stride
    share_a_side = stride == columns or (stride == 1 and to / columns == from / columns)
    heat == 0 or (share_a_side and to < is_air.size and is_air[from] and is_air[to])
  }
}

// The heat that goes from each place to the one that's `stride` further on, in a share of a step.
fn amounts(degrees: [F32], speeds: [F32], is_air: [Bool], stride: Size, share: F32) -> List<Int> {
  claim if stride == 1 or stride == columns { stay_in_open_air(result, stride, is_air) }

  slopes = slopes_of(degrees, is_air, stride)
  List.filled_by(places - stride, from => {
    to = from + stride
    if not are_joined(from, to, is_air) { return 0 }
    flow = speeds[to] * share
    crossing = if flow > 0 {
      degrees[from] + slopes[from] * (1 - flow) / 2
    } else {
      degrees[to] - slopes[to] * (1 + flow) / 2
    }

    mixed = (degrees[from] - degrees[to]) * mixing * share
    ((flow * crossing + mixed) * heat_per_degree).to_int_clamped()
  })
}

// Whether air can pass from a place to the one on its right, or the one below. The end of a row
// comes just before the start of the next, but they're at opposite sides of the room.
inline fn are_joined(from: Size, to: Size, is_air: [Bool]) -> Bool {
  is_air[from] and is_air[to] and not (to == from + 1 and to % columns == 0)
}

// How the temperature changes across each cell, which keeps the edge of a cold current sharp. It's
// flat at a peak, in a dip and beside a solid, so that it never suggests a new extreme.
fn slopes_of(degrees: [F32], is_air: [Bool], stride: Size) -> List<F32> {
  var slopes = List.filled(places, F32(0))
  for at in stride..places - stride {
    (behind, ahead) = (degrees[at] - degrees[at - stride], degrees[at + stride] - degrees[at])
    if behind * ahead > 0
        and are_joined(at - stride, at, is_air)
        and are_joined(at, at + stride, is_air) {
      slopes[at] = 2 * behind * ahead / (behind + ahead)
    }
  }

  slopes
}
