// 256 bits that say which of a picture's 16 by 16 areas are light.
import masks
import ./orientation { Orientation }
import ./thumbnail { Thumbnail }

const side = thumbnail.side / 2
pub const bit_count = side * side
pub const byte_count = bit_count / 8

// The areas go row by row, from the lowest bit of the first byte.
pub type Fingerprint = [u8; byte_count]

// A picture's fingerprint in each orientation, in the order of `Orientation.all`.
pub type Fingerprints = [Fingerprint; 8]

fn area_lightness(small: Thumbnail, area: Size) -> Int {
  corner = 2 * (area / side * thumbnail.side + area % side)
  [0, 1, thumbnail.side, thumbnail.side + 1].sum(offset => small.lightness(corner + offset))
}

// The level above which an area is light. Brightening keeps each area on its side of the median,
// but the median lies within any large flat background, whose bits would then be noise. So divide a
// little below it, or a little above if the background is the darkest part.
fn dividing_level(areas: [Int]) -> Int {
  ordered = areas.sorted()
  median = (ordered[bit_count / 2 - 1] + ordered[bit_count / 2]) / 2
  margin = areas.sum(area => (area - median).abs()) / bit_count / 8
  max(median - margin, ordered[0] + margin)
}

pub fn of(small: Thumbnail) -> Fingerprint {
  areas = List.filled_by(bit_count, area => area_lightness(small, area))
  level = dividing_level(areas)
  var print = [u8(0); byte_count]
  for bit in 0..bit_count { print[bit / 8] |= u8(Int(areas[bit] > level) << (bit % 8)) }
  print
}

// Turning a picture only moves its fingerprint's bits.
pub simd fn all_ways(print: Fingerprint) -> Fingerprints {
  var rows = [u16(0); side], columns = [u16(0); side]
  for y in 0..side { rows[y] = print.load_le16(2 * y) }
  for x in 0..side {
    columns[x] = masks.bitmask_x16(y => rows[y] & u16(1 << x) != 0)
  }

  var prints = [print; 8]
  for way in Orientation.all {
    (lines, reverses_order, reverses_bits) = if way.swaps_sides {
      (columns, way.flips_x, way.flips_y)
    } else {
      (rows, way.flips_y, way.flips_x)
    }

    for y in 0..side {
      line = lines[if reverses_order { side - 1 - y } else { y }]
      prints[Int(way)].store_le16(2 * y, if reverses_bits { line.reverse_bits() } else { line })
    }
  }

  prints
}
