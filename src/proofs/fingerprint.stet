part of fingerprint

proof fn row_has_its_areas(print: Fingerprint, y: Int, row: u16, x: Int) {
  require 0 <= y < side, 0 <= x < side, row == print[2 * y] + 256 * print[2 * y + 1]
  claim has_bit(row, x) == is_light(print, side * y + x)
}

proof fn reversing_moves_bits(line: u16) {
  claim every x in 0..16 { has_bit(line.reverse_bits(), x) == has_bit(line, 15 - x) } by bits
}

spec fn source(way: Orientation, y: Int, x: Int) -> Int {
  if way.swaps_sides {
    side * place(x, way.flips_y) + place(y, way.flips_x)
  } else {
    side * place(y, way.flips_y) + place(x, way.flips_x)
  }
}

proof fn lines_are_turned(print: Fingerprint, way: Orientation, lines: Lines, turned: Fingerprint) {
  require are_rows_of(lines, turned)
  require every y in 0..side {
    every x in 0..side { has_bit(lines[y], x) == is_light(print, source(way, y, x)) }
  }

  claim is_turned(turned, print, way)

  prove every area in 0..bit_count {
    is_light(turned, area) == is_light_when_turned(print, way, area)
  } by {
    (y, x) = (area / side, area % side)
    prove has_bit(lines[y], x) == is_light(turned, area)
  }
}
