// 256 bits that say which of a picture's 16 by 16 areas are light.
import masks
import cpu/simd512
import ./orientation { Orientation }
import ./thumbnail { Lightness }

const side = thumbnail.side / 2
pub const bit_count = side * side
pub const byte_count = bit_count / 8

// The areas go row by row, from the lowest bit of the first byte.
pub type Fingerprint = [u8; byte_count]

// A picture's fingerprint in each orientation, in the order of `Orientation.all`.
pub type Fingerprints = [Fingerprint; 8]

// The lightness of each area, which is that of its four cells.
pub type Areas = [Area; bit_count]
type Area = i32 where 0 <= it < 1 << 18

pub simd fn areas_of(cells: Lightness) -> Areas {
  var areas = [Area(0); bit_count]
  for y in 0..side {
    (top, bottom) = (cells.chunk(2 * y, 2 * side), cells.chunk(2 * y + 1, 2 * side))
    for x in 0..side {
      areas[y * side + x] =
        i32(top[2 * x]) + i32(top[2 * x + 1]) + i32(bottom[2 * x]) + i32(bottom[2 * x + 1])
    }
  }

  areas
}

// Finds the two in the middle a bit at a time, since counting is much faster than sorting.
inline fn median(areas: Areas) -> i32 {
  var lower: i32 = 0, upper: i32 = 0
  for bit in reverse 0..18 {
    (lower_guess, upper_guess) = (lower | i32(1 << bit), upper | i32(1 << bit))
    var below_lower = 0, below_upper = 0
    for y in 0..side {
      below_lower += masks.bitmask_x16(x => areas[y * side + x] < lower_guess).count_ones()
      below_upper += masks.bitmask_x16(x => areas[y * side + x] < upper_guess).count_ones()
    }

    lower |= i32(Int(below_lower < bit_count / 2) << bit)
    upper |= i32(Int(below_upper <= bit_count / 2) << bit)
  }

  (lower + upper) / 2
}

// The level above which an area is light. Brightening keeps each area on its side of the median,
// but the median lies within any large flat background, whose bits would then be noise. So divide a
// little below it, or a little above if the background is the darkest part.
inline fn dividing_level(areas: Areas) -> i32 {
  middle = median(areas)
  var spread = 0, darkest = i32.max_value()
  for area in areas {
    spread += (area - middle).abs()
    darkest = min(darkest, area)
  }

  margin = i32(spread / bit_count / 8)
  max(middle - margin, darkest + margin)
}

pub simd fn of(areas: Areas) -> Fingerprint {
  simd512.enable()

  level = dividing_level(areas)
  var print = [u8(0); byte_count]
  for y in 0..side {
    print.store_le16(2 * y, masks.bitmask_x16(x => areas[y * side + x] > level))
  }

  print
}

// Turning a picture only moves its fingerprint's bits.
pub simd fn all_ways(print: Fingerprint) -> Fingerprints {
  var rows = [u16(0); side], columns = [u16(0); side]
  for y in 0..side { rows[y] = print.load_le16(2 * y) }
  for x in 0..side {
    columns[x] = masks.bitmask_x16(y => rows[y] & u16(1 << x) != 0)
  }

  var prints = [print; 8]
  for way in Orientation.all {
    (lines, reverses_order, reverses_bits) = if way.swaps_sides {
      (columns, way.flips_x, way.flips_y)
    } else {
      (rows, way.flips_y, way.flips_x)
    }

    for y in 0..side {
      line = lines[if reverses_order { side - 1 - y } else { y }]
      prints[Int(way)].store_le16(2 * y, if reverses_bits { line.reverse_bits() } else { line })
    }
  }

  prints
}

pub inline fn xor(a: Fingerprint, b: Fingerprint) -> Fingerprint {
  var print = [u8(0); byte_count]
  for i in 0..byte_count { print[i] = a[i] ^ b[i] }
  print
}

// Sets each bit that most of them have.
pub simd fn majority(prints: [Fingerprint]) -> Fingerprint {
  var common = [u8(0); byte_count]
  for bit in 0..8 {
    var counts = [0; byte_count]
    for print in prints {
      for i in 0..byte_count { counts[i] += (print[i] >> bit) & 1 }
    }

    for i in 0..byte_count { common[i] |= u8(Int(2 * counts[i] > prints.size) << bit) }
  }

  common
}
