// 256 bits that say which of a picture's 16 by 16 areas are light.
part proofs/fingerprint

import masks
import cpu/simd512
import ./orientation { Orientation }
import ./thumbnail { Lightness }

const side = thumbnail.side / 2
pub const bit_count = side * side
pub const byte_count = bit_count / 8

// The areas go row by row, from the lowest bit of the first byte.
pub type Fingerprint = [u8; byte_count]

pub spec fn is_light(print: Fingerprint, area: Int) -> Bool {
  0 <= area < bit_count and has_bit(print[area / 8], area % 8)
}

// Whether an area is light once the picture has been turned that way.
pub spec fn is_light_when_turned(print: Fingerprint, way: Orientation, area: Int) -> Bool {
  0 <= area < bit_count and is_light(print, way.source_of(area, side))
}

pub spec fn is_turned(turned: Fingerprint, print: Fingerprint, way: Orientation) -> Bool {
  every area in 0..bit_count {
    is_light(turned, area) == is_light_when_turned(print, way, area)
  }
}

// A picture's fingerprint in each orientation, in the order of `Orientation.all`.
pub type Fingerprints = [Fingerprint; 8]

// The lightness of each area, which is that of its four cells.
pub type AreaLevels = [AreaLevel; bit_count]
type AreaLevel = i32 where 0 <= it < 1 << 18

pub simd fn areas_of(cells: Lightness) -> AreaLevels {
  var areas = [AreaLevel(0); bit_count]
  for y in 0..side {
    (top, bottom) = (cells.chunk(2 * y, 2 * side), cells.chunk(2 * y + 1, 2 * side))
    for x in 0..side {
      areas[y * side + x] =
        i32(top[2 * x]) + i32(top[2 * x + 1]) + i32(bottom[2 * x]) + i32(bottom[2 * x + 1])
    }
  }

  areas
}

// Finds the two in the middle a bit at a time, since counting is much faster than sorting.
inline fn median(areas: AreaLevels) -> i32 {
  var lower: i32 = 0, upper: i32 = 0
  for bit in reverse 0..18 {
    (lower_guess, upper_guess) = (lower | i32(1 << bit), upper | i32(1 << bit))
    var below_lower = 0, below_upper = 0
    for y in 0..side {
      below_lower += masks.bitmask_x16(x => areas[y * side + x] < lower_guess).count_ones()
      below_upper += masks.bitmask_x16(x => areas[y * side + x] < upper_guess).count_ones()
    }

    lower |= i32(Int(below_lower < bit_count / 2) << bit)
    upper |= i32(Int(below_upper <= bit_count / 2) << bit)
  }

  (lower + upper) / 2
}

// The level above which an area is light. Brightening keeps each area on its side of the median,
// but the median lies within any large flat background, whose bits would then be noise. So divide a
// little below it, or a little above if the background is the darkest part.
inline fn dividing_level(areas: AreaLevels) -> i32 {
  middle = median(areas)
  var spread = 0, darkest = i32.max_value()
  for area in areas {
    spread += (area - middle).abs()
    darkest = min(darkest, area)
  }

  margin = i32(spread / bit_count / 8)
  max(middle - margin, darkest + margin)
}

pub simd fn of(areas: AreaLevels) -> Fingerprint {
  simd512.enable()

  level = dividing_level(areas)
  var print = [u8(0); byte_count]
  for y in 0..side {
    print.store_le16(2 * y, masks.bitmask_x16(x => areas[y * side + x] > level))
  }

  print
}

// A fingerprint's rows or its columns, with a bit for each area.
type Lines = [u16; side]

spec fn are_rows_of(rows: Lines, print: Fingerprint) -> Bool {
  every y in 0..side {
    every x in 0..side { has_bit(rows[y], x) == is_light(print, side * y + x) }
  }
}

inline fn rows_of(print: Fingerprint) -> Lines {
  claim are_rows_of(result, print)

  var rows = [u16(0); side]
  for y in 0..side { rows[y] = print.load_le16(2 * y) }

  prove every y in 0..side {
    every x in 0..side { has_bit(rows[y], x) == is_light(print, side * y + x) }
  } by {
    row_has_its_areas(print, y, rows[y], x)
  }

  rows
}

inline fn from_rows(rows: Lines) -> Fingerprint {
  claim are_rows_of(rows, result)

  var print = [u8(0); byte_count]
  for y in 0..side { print.store_le16(2 * y, rows[y]) }

  print
}

inline fn transposed(rows: Lines) -> Lines {
  claim every x in 0..side {
    every y in 0..side { has_bit(result[x], y) == has_bit(rows[y], x) }
  }

  var columns = [u16(0); side]
  for x in 0..side {
    columns[x] = masks.bitmask_x16(y => rows[y] & u16(1 << x) != 0)
  }

  columns
}

spec fn place(at: Int, is_reversed: Bool) -> Int {
  if is_reversed { side - 1 - at } else { at }
}

inline fn reversed(lines: Lines, in_order: Bool, in_bits: Bool) -> Lines {
  claim every y in 0..side {
    every x in 0..side {
      has_bit(result[y], x) == has_bit(lines[place(y, in_order)], place(x, in_bits))
    }
  }

  var flipped = [u16(0); side]
  for y in 0..side {
    invariant every done in 0..y {
      every x in 0..side {
        has_bit(flipped[done], x) == has_bit(lines[place(done, in_order)], place(x, in_bits))
      }
    }

    line = lines[if in_order { side - 1 - y } else { y }]
    proof reversing_moves_bits(line)
    flipped[y] = if in_bits { line.reverse_bits() } else { line }
  }

  flipped
}

// Turning a picture only moves its fingerprint's bits.
pub simd fn all_ways(print: Fingerprint) -> Fingerprints {
  claim every way: Orientation { is_turned(result[Int(way)], print, way) }

  rows = rows_of(print)
  columns = transposed(rows)
  var prints = [print; 8]
  for number, way in Orientation.all {
    lines = if way.swaps_sides {
      reversed(columns, way.flips_x, way.flips_y)
    } else {
      reversed(rows, way.flips_y, way.flips_x)
    }

    turned = from_rows(lines)
    proof lines_are_turned(print, way, lines, turned)
    prints[number] = turned
  }

  prints
}

pub inline fn xor(a: Fingerprint, b: Fingerprint) -> Fingerprint {
  claim every area in 0..bit_count {
    is_light(result, area) == (is_light(a, area) != is_light(b, area))
  }

  var print = [u8(0); byte_count]
  for i in 0..byte_count { print[i] = a[i] ^ b[i] }
  print
}

// Sets each bit that most of them have.
pub simd fn majority(prints: [Fingerprint]) -> Fingerprint {
  var common = [u8(0); byte_count]
  for bit in 0..8 {
    var counts = [0; byte_count]
    for print in prints {
      for i in 0..byte_count { counts[i] += (print[i] >> bit) & 1 }
    }

    for i in 0..byte_count { common[i] |= u8(Int(2 * counts[i] > prints.size) << bit) }
  }

  common
}
