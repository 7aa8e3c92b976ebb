// The eight ways to turn and mirror a picture.

pub table Orientation | swaps_sides: Bool | flips_x: Bool | flips_y: Bool | label: Str {
  same                | false             | false         | false         | "same way up"
  turned_right        | true              | false         | true          | "turned right"
  half_turn           | false             | true          | true          | "turned upside down"
  turned_left         | true              | true          | false         | "turned left"
  mirrored            | false             | true          | false         | "mirrored"
  mirrored_right      | true              | true          | true          | "mirrored and turned right"
  flipped             | false             | false         | true          | "mirrored top to bottom"
  mirrored_left       | true              | false         | false         | "mirrored and turned left"
}

// The orientation that undoes this one.
pub fn Orientation.inverse(self) -> Orientation {
  match self {
    :turned_right => :turned_left
    :turned_left => :turned_right
    else => self
  }
}

// Returns which cell of a square grid ends up at `cell`. Cells are numbered row by row.
pub inline fn Orientation.source_of(self, cell: Size, side: Size) -> Size {
  require cell < side * side

  (x, y) = if @swaps_sides { (cell / side, cell % side) } else { (cell % side, cell / side) }
  column = if @flips_x { side - 1 - x } else { x }
  row = if @flips_y { side - 1 - y } else { y }
  row * side + column
}

test "each label says what happens to the grid ab/cd" {
  grids = Orientation.all.map(
    way => [0, 1, 2, 3].map(i => ["a", "b", "c", "d"][way.source_of(i, 2)]).join("")
  )
  expect grids == ["abcd", "cadb", "dcba", "bdac", "badc", "dbca", "cdab", "acbd"]
}

test "the inverse puts every cell back" {
  (way, cell) = (each(Orientation.all), each(0..9))
  expect way.source_of(way.inverse().source_of(cell, 3), 3) == cell
}
