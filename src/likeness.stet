// The second check: whether one thumbnail is another with its brightness changed.
//
// It has a direction. Brightening can wipe out detail but can't add any, so a washed-out picture is
// a copy of its original, and the original isn't a copy of it.
import ./thumbnail { Thumbnail, sample_count, side }
import ./tone { Curve }

// What may be left unexplained: across the picture, as a share of the copy's contrast, and in any
// one sample, in levels. The first rejects a similar view, and the second a small added object.
const max_overall_error = 0.05
const max_local_error = 24.0

const row_samples = 3 * side

type Samples = [u8; sample_count]

// Returns the lowest and highest of each sample's color, in its cell and the cells around it.
simd fn extremes_nearby(samples: Samples) -> (Samples, Samples) {
  var lows = samples, highs = samples
  for y in 0..side {
    row = samples.chunk(y, row_samples)
    above = samples.chunk(max(y - 1, 0), row_samples)
    below = samples.chunk(min(y + 1, side - 1), row_samples)

    // These have a spare cell at each end, which never wins.
    var low = [u8(255); row_samples + 6], high = [u8(0); row_samples + 6]
    for i in 0..row_samples {
      low[i + 3] = min(min(above[i], row[i]), below[i])
      high[i + 3] = max(max(above[i], row[i]), below[i])
    }

    for i in 0..row_samples {
      lows[y * row_samples + i] = min(min(low[i], low[i + 3]), low[i + 6])
      highs[y * row_samples + i] = max(max(high[i], high[i + 3]), high[i + 6])
    }
  }

  (lows, highs)
}

// Resizing moves an edge by up to a pixel or so, which changes a cell by this share of the edge's
// height. That's next to nothing for a full-size photo.
fn edge_drift(shortest_side: Int) -> F64 { min(0.05 + 1.5 * F64(side) / F64(shortest_side), 0.75) }

// Whether a brightness curve takes `original` to `duplicate`.
simd fn is_derived(duplicate: Thumbnail, original: Thumbnail, shortest_side: Int) -> Bool {
  (before, after) = (original.samples, duplicate.samples)
  (lows_before, highs_before) = extremes_nearby(before)
  (lows_after, highs_after) = extremes_nearby(after)

  // A cell beside one that has burnt out is partly burnt out too, so keep it out of the fit.
  var trusted = after
  for i in 0..sample_count {
    is_burnt = (highs_after[i] >= tone.white) & (highs_before[i] < tone.white)
    trusted[i] = if is_burnt { 255 } else { after[i] }
  }

  curve = Curve.fit(before, trusted)
  drift = edge_drift(shortest_side)
  var squares = [0.0; 8], worst = [0.0; 8]
  for block in 0..sample_count / 8 {
    for k in 0..8 {
      i = 8 * block + k

      // Only an edge that's in both pictures counts, or an added object would excuse itself.
      edge = min(highs_before[i] - lows_before[i], highs_after[i] - lows_after[i])
      error = max((curve.apply(before[i]) - F64(after[i])).abs() - drift * F64(edge), 0.0)
      squares[k] += error * error
      worst[k] = max(worst[k], error)
    }
  }

  worst.all(error => error <= max_local_error)
    and (squares.sum() / F64(sample_count)).sqrt() <= max_overall_error * duplicate.contrast()
}

// Whether `duplicate` shows the same as `original`, and nothing more. `shortest_side` is the least
// width or height of the two pictures, in pixels.
pub fn is_copy(duplicate: Thumbnail, original: Thumbnail, shortest_side: Int) -> Bool {
  if is_derived(duplicate, original, shortest_side) { return true }

  // The curve can follow a change of gamma without being able to undo it. So try the other
  // direction too, unless `original` has lost more to black and white.
  original.clipped_samples() <= duplicate.clipped_samples()
    and is_derived(original, duplicate, shortest_side)
}
