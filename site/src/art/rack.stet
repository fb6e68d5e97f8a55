// The rack on the far wall, which has one of each food to take. It never runs out, and what's on it
// is no part of the simulation until it's taken.
import shading { vec2 }
import ../rules/foods { Kind }
import ../rules/plan { Rect }
import ./groceries
import ./shapes { Shape, box }

pub const area = plan.rect(85, 4, 33, 35)

table foot(kind: Kind) -> (Int, Int) {
  :milk      => (87, 18)
  :water     => (94, 18)
  :pickles   => (99, 18)
  :jam       => (105, 18)
  :lettuce   => (110, 18)
  :soup      => (88, 29)
  :leftovers => (99, 29)
  :cheese    => (109, 29)
  :pizza     => (89, 37)
  :eggs      => (106, 37)
}

pub fn space_of(kind: Kind) -> Rect {
  (left, bottom) = foot(kind)
  kind.standing(left, bottom)
}

pub const picture: List<Shape> = board(18)
  + board(29)
  + board(37)
  + Kind.all.flat_map(kind => groceries.picture(kind, shapes.corner_of(space_of(kind))))

fn board(top: F32) -> List<Shape> {
  [box(86, top + 1, 31, 1, 0x140c18).blurred(0.9).faded(0.6)][..]
    + box(87.2, top, 0.4, 2.6, 0x7d5233).tapered(3).repeated(2, vec2(28.2, 0))
    + [box(85.5, top, 32, 1, 0xd9a066).shaded(0xa96f3e).rounded(0.3)]
}
