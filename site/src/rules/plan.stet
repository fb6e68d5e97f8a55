// Where everything stands in the slice through the kitchen. Places are counted in cells from the
// top left corner. The fridge has its back to the left wall, and its door faces right.

pub const columns = 120
pub const rows = 80
pub const places = columns * rows

pub data Spot { x: Int, y: Int }

// `right` and `bottom` are just past its last cells.
pub data Rect { left: Int, top: Int, right: Int, bottom: Int }

pub fn rect(left: Int, top: Int, width: Int, height: Int) -> Rect {
  Rect { left, top, right: left + width, bottom: top + height }
}

pub fn Rect.width(self) -> Int { @right - @left }
pub fn Rect.height(self) -> Int { @bottom - @top }
pub fn Rect.has(self, spot: Spot) -> Bool { @left <= spot.x < @right and @top <= spot.y < @bottom }

pub fn Rect.moved(self, across: Int, down: Int) -> Rect {
  rect(@left + across, @top + down, @width(), @height())
}

pub spec fn Rect.is_as_big_as(self, other: Rect) -> Bool {
  @right - @left == other.right - other.left and @bottom - @top == other.bottom - other.top
}

pub fn Rect.holds(self, other: Rect) -> Bool {
  @left <= other.left and other.right <= @right and @top <= other.top and other.bottom <= @bottom
}

pub fn Rect.overlaps(self, other: Rect) -> Bool {
  claim every spot: Spot {
    if @has(spot) and other.has(spot) { result }
  }

  @left < other.right and other.left < @right and @top < other.bottom and other.top < @bottom
}

// The nearest rectangle of the same size that's inside `bounds`.
pub fn Rect.kept_in(self, bounds: Rect) -> Rect {
  claim result.is_as_big_as(self) and bounds.holds(result)
  claim if bounds.holds(self) { result == self }

  left = @left.clamp(bounds.left, bounds.right - @width())
  top = @top.clamp(bounds.top, bounds.bottom - @height())
  rect(left, top, @width(), @height())
}

// A place is a spot's position in any list that covers the kitchen row by row.
pub fn Spot.place(self) -> Size { @y * columns + @x }

// Whether this is the place of one of the rectangle's spots.
pub spec fn Rect.has_place(self, place: Int) -> Bool {
  0 <= place < places and @left <= place % columns < @right and @top <= place / columns < @bottom
}

// Where one of its places comes, counting row by row.
pub spec fn Rect.index_of(self, place: Int) -> Int {
  (place / columns - @top) * (@right - @left) + place % columns - @left
}

pub fn Rect.spots(self) -> List<Spot> {
  claim result.size == (@right - @left) * (@bottom - @top)
  claim if @left < @right {
    every k, spot in result {
      @has(spot) and k == (spot.y - @top) * (@right - @left) + spot.x - @left
    }
  }

  claim if @left < @right {
    every k, spot in result {
      below = k + @right - @left
      (spot.x + 1 == @right or (k + 1 < result.size and result[k + 1].x > @left))
        and (spot.y + 1 == @bottom or (below < result.size and result[below].y > @top))
    }
  }

  List.filled_by(@width() * @height(), k => Spot {
    x: @left + k % @width(),
    y: @top + k / @width(),
  })
}

pub fn Rect.places(self) -> List<Size> {
  claim if room.holds(self) and @left < @right {
    (every k, place in result { @has_place(place) and @index_of(place) == k })
      and every place in 0..places {
        if @has_place(place) {
          0 <= @index_of(place) < result.size and result[@index_of(place)] == place
        }
      }
  }

  claim result.size == (@right - @left) * (@bottom - @top)

  @spots().map(spot => spot.place())
}

pub const room = rect(0, 0, columns, rows)
pub const floor = rect(0, rows, columns, 1)
pub const table_top = rect(88, 56, 28, 2)

pub const cabinet = rect(8, 6, 39, 65)
pub const interior = rect(11, 9, 36, 59)
pub const walls = [rect(8, 6, 39, 3), rect(8, 6, 3, 65), rect(8, 68, 39, 3)]
pub const door = rect(47, 6, 3, 65)

// This turns a spill of cold air out into the room. The rear coil breathes through the gap below
// it.
pub const kick_plate = rect(44, 71, 1, 8)

// The coils are the same length, so each cell of one is paired with a cell of the other.
pub const cooling_coil = rect(13, 41, 1, 22)
pub const rear_coil = rect(4, 41, 1, 22)

claim interior.holds(cooling_coil) and room.holds(rear_coil) and rear_coil.right < cabinet.left

// The shelves stop short of the door, so chilled air can sink past them.
pub const shelves = [rect(17, 23, 26, 1), rect(17, 38, 26, 1), rect(17, 53, 26, 1)]

// A panel parts the cooling coil's duct from the shelves. Air comes in by the gap at its foot, and
// leaves by those higher up.
pub const duct = rect(11, 9, 5, 59)
pub const panels = [rect(16, 13, 1, 11), rect(16, 25, 1, 14), rect(16, 40, 1, 23)]

// Food can't go beside the cooling coil, or behind or under the fridge.
pub const out_of_reach = [rect(11, 9, 6, 59), rect(0, 0, 8, rows), rect(8, 71, 42, 9)]

pub const usual_sensor = Spot { x: 45, y: 46 }

// The spaces that the shelves divide the fridge into.
pub table Level | label: Str | space: Rect {
  top           | "Top"      | rect(17, 9, 30, 14)
  upper         | "Upper"    | rect(17, 24, 30, 14)
  lower         | "Lower"    | rect(17, 39, 30, 14)
  bottom        | "Bottom"   | rect(17, 54, 30, 14)
}

// The door's angle, in degrees.
pub type Swing = Int where 0 <= it <= wide_open
pub const wide_open = 90

// The part of the door that still stands in the air's way. A flat slice has no room for a gap down
// the door's side, so a door that's ajar leaks at its top and bottom, which is where a real one
// leaks the most.
pub fn door_in_the_way(swing: Swing) -> Rect {
  claim if swing == 0 { result == door }
  claim if swing == wide_open { result.height() == 0 }

  if swing == 0 { return door }
  gap = 1 + swing / 2
  rect(door.left, interior.top + gap, door.width(), max(interior.height() - 2 * gap, 0))
}

expect rect(2, 1, 2, 2).places() == [122, 123, 242, 243]
expect rect(118, -4, 5, 5).kept_in(room) == rect(115, 0, 5, 5)
expect door_in_the_way(10) == rect(47, 15, 3, 47)
