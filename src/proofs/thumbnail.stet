part of thumbnail

pub spec fn index(x: Int, y: Int, color: Int) -> Int { row_samples * y + 3 * x + color }

pub spec fn place(at: Int, is_reversed: Bool) -> Int {
  if is_reversed { side - 1 - at } else { at }
}

pub proof fn source_is(way: Orientation, x: Int, y: Int, color: Int) {
  require 0 <= x < side, 0 <= y < side, 0 <= color < 3
  claim source(way, index(x, y, color))
    == if way.swaps_sides {
      index(place(y, way.flips_x), place(x, way.flips_y), color)
    } else {
      index(place(x, way.flips_x), place(y, way.flips_y), color)
    }
}

pub proof fn turning_back(way: Orientation, i: Int) {
  require 0 <= i < sample_count
  claim source(:same, i) == i and source(way, source(way.inverse(), i)) == i

  (x, y, color, back) = (i / 3 % side, i / row_samples, i % 3, way.inverse())
  source_is(back, x, y, color)
}
