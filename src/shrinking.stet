// Makes the thumbnail of a small picture that's all in memory. It's the one that a Shrinker would
// make, but that spends most of its time on the ends of rows when they're short.
import cpu/simd512
import ./netpbm { Layout }
import ./thumbnail { Shrinker, Thumbnail, sample_count, side }

const lanes = 32

// How many rows of cells are worked on side by side.
const strip = 8

// The pixels that a cell touches along one side, and the 32nds of the end ones that lie outside it.
data Footprint { first: Size, last: Size, cut_from_first: Share, cut_from_last: Share }
type Share = u8 where it < side

inline fn Footprint.new(cell: Size, length: Size) -> Footprint {
  (start, end) = (cell * length, (cell + 1) * length)
  (first, last) = (start / side, (end - 1) / side)
  Footprint {
    first,
    last,
    cut_from_first: u8(start - first * side),
    cut_from_last: u8((last + 1) * side - end),
  }
}

// Within these sizes a cell touches at most 34 rows and 66 columns, so its sums fit in narrow
// lanes.
fn is_suited(layout: Layout) -> Bool {
  layout.row_samples() >= lanes and layout.height <= 1024 and layout.width <= 2048
}

const most_in_column = 34 * side * 255
type Weight = i32 where 0 <= it <= side
type Column = i32 where -most_in_column <= it <= most_in_column

// Adds up each column of the rows in `footprint`, in 32nds.
inline fn sum_down(samples: [u8], row_size: Size, footprint: Footprint, edit columns: [Column]) {
  require row_size >= lanes, footprint.first <= footprint.last < footprint.first + 34

  for from in 0..row_size by lanes {
    x = min(from, row_size - lanes)  // The last vector overlaps the one before it.
    top = samples[footprint.first * row_size + x..][..lanes]
    bottom = samples[footprint.last * row_size + x..][..lanes]
    var sums = [u16(0); lanes], outside = [u16(0); lanes]
    for k in 0..lanes {
      sums[k] = top[k]
      outside[k] =
        u16(top[k]) * u16(footprint.cut_from_first) + u16(bottom[k]) * u16(footprint.cut_from_last)
    }

    for y in footprint.first + 1..footprint.last + 1 {
      // This is what lets the sums go without a guard.
      invariant every k in 0..lanes { sums[k] <= 255 * (y - footprint.first) }

      row = samples[y * row_size + x..][..lanes]
      for k in 0..lanes { sums[k] = sums[k] + u16(row[k]) }
    }

    edit out = columns[x..][..lanes]
    for k in 0..lanes { out[k] = side * i32(sums[k]) - i32(outside[k]) }
  }
}

// The sums never wrap. With a plain `+`, each would be tested as it runs.
inline fn add_pixel(edit sums: [i32; 4], pixel: [Column], weight: Weight) {
  require pixel.size == 4
  proved require every sum in sums { -(1 << 30) <= sum <= 1 << 30 }
  claim every k in 0..4 { sums[k] == (old sums)[k] + weight * pixel[k] }

  for k in 0..4 { sums[k] = sums[k] +% weight * pixel[k] }
}

// Adds up the pixels in `footprint` for each row of a strip, in 32nds. A pixel is loaded as four
// numbers, whatever its channels, and the spare ones are dropped later.
inline fn sum_across(
  columns: [Column],
  stride: Size,
  channels: Size,
  footprint: Footprint,
) -> [[i32; 4]; strip] {
  require footprint.first <= footprint.last < footprint.first + 66

  var sums = [[i32(0); 4]; strip]
  for x in footprint.first..footprint.last + 1 {
    spec most = side * most_in_column * (x - footprint.first)

    invariant every n in 0..strip {
      every k in 0..4 { -most <= sums[n][k] <= most }
    }

    weight = Weight(
      side
        - Int(x == footprint.first) * footprint.cut_from_first
        - Int(x == footprint.last) * footprint.cut_from_last
    )
    for n in 0..strip {
      add_pixel(edit sums[n], columns[n * stride + x * channels..][..4], weight)
    }
  }

  sums
}

simd fn shrink_suited(layout: Layout, samples: [u8]) -> Thumbnail {
  simd512.enable()

  (row_size, stride) = (layout.row_samples(), layout.row_samples() + 3)
  var columns = List.filled(strip * stride, Column(0)), totals = [i32(0); sample_count + side]
  for top in 0..side by strip {
    for n in 0..strip {
      sum_down(samples, row_size, Footprint(top + n, layout.height), edit columns[n * stride..])
    }

    for cell in 0..side {
      footprint = Footprint(cell, layout.width)
      sums = sum_across(columns, stride, layout.channels, footprint)
      for n in 0..strip {
        edit out = totals[(top + n) * (3 * side + 1) + 3 * cell..][..4]
        for k in 0..4 {
          out[k] = if layout.channels == 1 { sums[n][0] } else { sums[n][k] }
        }
      }
    }
  }

  // The extra half keeps each quotient so far from a whole number that rounding can't cross one.
  area = layout.width * layout.height
  (offset, share) = (F64(area / 2) + 0.5, 1.0 / F64(area))
  var levels = [u8(0); sample_count]
  for y in 0..side {
    for i in 0..3 * side {
      average = (F64(totals[y * (3 * side + 1) + i]) + offset) * share
      levels[y * 3 * side + i] = u8(average.to_int_clamped(0, 255))
    }
  }

  Thumbnail { samples: levels }
}

pub fn shrink(layout: Layout, samples: [u8]) -> Thumbnail {
  require samples.size == layout.row_samples() * layout.height

  if is_suited(layout) { return shrink_suited(layout, samples) }

  var shrinker = Shrinker(layout)
  for row in samples.chunks(layout.row_samples()) { shrinker.add_row(row) }
  shrinker.finish()
}
