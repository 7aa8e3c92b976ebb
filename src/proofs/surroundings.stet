part of surroundings

spec fn level(samples: Samples, y: Int, j: Int) -> u8 {
  if 0 <= y < side and 0 <= j < row_samples { samples[row_samples * y + j] } else { 0 }
}

spec fn left_of(j: Int) -> Int {
  if j < 3 { j } else { j - 3 }
}

spec fn right_of(j: Int) -> Int {
  if j < row_samples - 3 { j + 3 } else { j }
}

spec fn low_across(samples: Samples, y: Int, j: Int) -> u8 {
  opaque

  min(min(level(samples, y, left_of(j)), level(samples, y, right_of(j))), level(samples, y, j))
}

spec fn high_across(samples: Samples, y: Int, j: Int) -> u8 {
  opaque

  max(max(level(samples, y, left_of(j)), level(samples, y, right_of(j))), level(samples, y, j))
}

spec fn are_across(rows: (Row, Row), samples: Samples, y: Int) -> Bool {
  opaque

  every part in 0..3 {
    every k in 0..32 {
      rows.0[part][k] == low_across(samples, y, 32 * part + k)
        and rows.1[part][k] == high_across(samples, y, 32 * part + k)
    }
  }
}

spec fn lowest(samples: Samples, i: Int) -> u8 {
  opaque

  (y, j) = (i / row_samples, i % row_samples)
  min(
    min(low_across(samples, max(y - 1, 0), j), low_across(samples, y, j)),
    low_across(samples, min(y + 1, side - 1), j),
  )
}

spec fn highest(samples: Samples, i: Int) -> u8 {
  opaque

  (y, j) = (i / row_samples, i % row_samples)
  max(
    max(high_across(samples, max(y - 1, 0), j), high_across(samples, y, j)),
    high_across(samples, min(y + 1, side - 1), j),
  )
}

// ---- Turning a thumbnail turns its edges

// A cell's level, where those just outside the thumbnail repeat its border.
spec fn cell(samples: Samples, x: Int, y: Int, color: Int) -> u8 {
  opaque

  level(samples, y.clamp(0, side - 1), 3 * x.clamp(0, side - 1) + color)
}

spec fn is_around(samples: Samples, x: Int, y: Int, color: Int, value: u8) -> Bool {
  opaque

  any across in x - 1..x + 2 {
    any down in y - 1..y + 2 { cell(samples, across, down, color) == value }
  }
}

proof fn row_has_extremes(samples: Samples, x: Int, y: Int, color: Int) {
  spec (row, j) = (y.clamp(0, side - 1), 3 * x + color)
  spec (left, middle) = (cell(samples, x - 1, y, color), cell(samples, x, y, color))
  spec right = cell(samples, x + 1, y, color)

  require 0 <= x < side, 0 <= color < 3

  claim low_across(samples, row, j) == min(min(left, right), middle)
  claim high_across(samples, row, j) == max(max(left, right), middle)
}

proof fn extremes_are_around(samples: Samples, x: Int, y: Int, color: Int) {
  spec i = thumbnail.index(x, y, color)

  require 0 <= x < side, 0 <= y < side, 0 <= color < 3

  claim is_around(samples, x, y, color, lowest(samples, i))
  claim is_around(samples, x, y, color, highest(samples, i))
  claim every value: u8 {
    if is_around(samples, x, y, color, value) { lowest(samples, i) <= value <= highest(samples, i) }
  }

  row_has_extremes(samples, x, y - 1, color)
}

pub spec fn is_turned(turned: Samples, samples: Samples, way: Orientation) -> Bool {
  every i in 0..sample_count { turned[i] == samples[thumbnail.source(way, i)] }
}

spec fn source_x(way: Orientation, x: Int, y: Int) -> Int {
  thumbnail.place(if way.swaps_sides { y } else { x }, way.flips_x)
}

spec fn source_y(way: Orientation, x: Int, y: Int) -> Int {
  thumbnail.place(if way.swaps_sides { x } else { y }, way.flips_y)
}

proof fn cell_turns(
  turned: Samples,
  samples: Samples,
  way: Orientation,
  x: Int,
  y: Int,
  color: Int,
) {
  require is_turned(turned, samples, way), 0 <= color < 3
  claim cell(turned, x, y, color) == cell(samples, source_x(way, x, y), source_y(way, x, y), color)
}

proof fn surroundings_turn(
  turned: Samples,
  samples: Samples,
  way: Orientation,
  x: Int,
  y: Int,
  color: Int,
  value: u8,
) {
  spec (from_x, from_y) = (source_x(way, x, y), source_y(way, x, y))

  require is_turned(turned, samples, way), 0 <= color < 3

  claim is_around(turned, x, y, color, value) == is_around(samples, from_x, from_y, color, value)

  prove every across in x - 1..x + 2 {
    every down in y - 1..y + 2 {
      if cell(turned, across, down, color) == value {
        is_around(samples, from_x, from_y, color, value)
      }
    }
  } by {
    cell_turns(turned, samples, way, across, down, color)
  }

  prove every across in from_x - 1..from_x + 2 {
    every down in from_y - 1..from_y + 2 {
      if cell(samples, across, down, color) == value { is_around(turned, x, y, color, value) }
    }
  } by {
    (a, b) = (thumbnail.place(across, way.flips_x), thumbnail.place(down, way.flips_y))
    if way.swaps_sides {
      cell_turns(turned, samples, way, b, a, color)
    } else {
      cell_turns(turned, samples, way, a, b, color)
    }
  }
}

pub proof fn edges_turn(turned: Samples, samples: Samples, way: Orientation, i: Int) {
  spec from = thumbnail.source(way, i)

  require is_turned(turned, samples, way), 0 <= i < sample_count

  claim edge(turned, i) == edge(samples, from)

  (x, y, color) = (i / 3 % side, i / row_samples, i % 3)
  extremes_are_around(turned, x, y, color)
  extremes_are_around(samples, source_x(way, x, y), source_y(way, x, y), color)
  surroundings_turn(turned, samples, way, x, y, color, lowest(turned, i))
  surroundings_turn(turned, samples, way, x, y, color, highest(turned, i))
  surroundings_turn(turned, samples, way, x, y, color, lowest(samples, from))
  surroundings_turn(turned, samples, way, x, y, color, highest(samples, from))
}
