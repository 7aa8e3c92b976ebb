// What lies around each sample of a thumbnail: its color in its own cell and the eight next to it.
part proofs/surroundings

import cpu/simd512
import ./orientation { Orientation }
import ./thumbnail { Samples, Thumbnail, row_samples, sample_count, side }
import ./tone

// A row in three vectors.
type Row = [[u8; 32]; 3]

// Returns the lowest and highest of each sample of a row, and the ones to its left and right.
inline fn across(small: Thumbnail, y: Size) -> (Row, Row) {
  claim are_across(result, small.samples, y)

  samples = small.samples.chunk(y, row_samples)
  var lows = [[u8(0); 32]; 3], highs = [[u8(0); 32]; 3]
  for part in 0..3 {
    var here = [u8(0); 32], left = [u8(0); 32], right = [u8(0); 32]
    for k in 0..32 { here[k] = samples[32 * part + k] }
    if part == 0 {
      for k in 0..32 {
        left[k] = here[if k < 3 { k } else { k - 3 }]
      }
    } else {
      for k in 0..32 { left[k] = samples[32 * part + k - 3] }
    }

    if part == 2 {
      for k in 0..32 {
        right[k] = here[if k < 29 { k + 3 } else { k }]
      }
    } else {
      for k in 0..32 { right[k] = samples[32 * part + k + 3] }
    }

    for k in 0..32 {
      lows[part][k] = min(min(left[k], right[k]), here[k])
      highs[part][k] = max(max(left[k], right[k]), here[k])
    }
  }

  (lows, highs)
}

// Works out a value for each sample, from the lowest and highest around it.
inline fn fill(edit values: Samples, small: Thumbnail, value: fn(u8, u8) -> u8) {
  claim every i in 0..sample_count {
    values[i] == value(lowest(small.samples, i), highest(small.samples, i))
  }

  var here = across(small, 0), above = here
  for y in 0..side {
    invariant are_across(here, small.samples, min(y, side - 1))
    invariant are_across(above, small.samples, max(y - 1, 0))

    below = across(small, min(y + 1, side - 1))
    for part in 0..3 {
      invariant every i in 0..y * row_samples + 32 * part {
        values[i] == value(lowest(small.samples, i), highest(small.samples, i))
      }

      for k in 0..32 {
        low = min(min(above.0[part][k], here.0[part][k]), below.0[part][k])
        high = max(max(above.1[part][k], here.1[part][k]), below.1[part][k])
        values[y * row_samples + 32 * part + k] = value(low, high)
      }
    }

    (above, here) = (here, below)
  }
}

// An edge's height is how far the lowest sample around it is below the highest.
pub spec fn edge(samples: Samples, i: Int) -> u8 {
  opaque

  tone.difference(lowest(samples, i), highest(samples, i))
}

pub simd fn find_edges(small: Thumbnail, edit edges: Samples) {
  claim every i in 0..sample_count { edges[i] == edge(small.samples, i) }

  simd512.enable()

  fill(edit edges, small, (low, high) => tone.difference(low, high))
}

pub simd fn highs(small: Thumbnail) -> Samples {
  simd512.enable()

  var found = [u8(0); sample_count]
  fill(edit found, small, (_, high) => high)
  found
}
