// The second check: whether one thumbnail is another with its brightness changed.
//
// It has a direction. Brightening can wipe out detail but can't add any, so a washed-out picture is
// a copy of its original, and the original isn't a copy of it.
import arrays
import cpu/simd512
import ./thumbnail { Samples, Thumbnail, row_samples, sample_count, side }
import ./tone { Curve }

// What may be left unexplained: across the picture, as a share of the copy's contrast, and in any
// one sample, in levels. The first rejects a similar view, and the second a small added object.
const max_overall_error = 0.05
const max_local_error = 24.0

// For each sample, the highest of its color in its cell and the cells around it, and how far the
// lowest is below that.
data Surroundings { highs: Samples, edges: Samples }

// All ones for a sample at that end of its row.
const leftmost: Samples = arrays.filled_by(i => u8(if i % row_samples < 3 { 255 } else { 0 }))
const rightmost: Samples = arrays.filled_by(i => leftmost[sample_count - 1 - i])

simd fn Surroundings.new(small: Thumbnail) -> Surroundings {
  simd512.enable()

  // First up and down. These have a spare cell at each end.
  var lows = [u8(0); sample_count + 6], highs = [u8(0); sample_count + 6]
  for y in 0..side {
    row = small.samples.chunk(y, row_samples)
    above = small.samples.chunk(max(y - 1, 0), row_samples)
    below = small.samples.chunk(min(y + 1, side - 1), row_samples)
    for i in 0..row_samples {
      lows[3 + y * row_samples + i] = min(min(above[i], row[i]), below[i])
      highs[3 + y * row_samples + i] = max(max(above[i], row[i]), below[i])
    }
  }

  var tops = [u8(0); sample_count], edges = [u8(0); sample_count]
  for i in 0..sample_count {
    low = min(min(lows[i] | leftmost[i], lows[i + 3]), lows[i + 6] | rightmost[i])
    tops[i] = max(max(highs[i] & ~leftmost[i], highs[i + 3]), highs[i + 6] & ~rightmost[i])
    edges[i] = tone.difference(tops[i], low)
  }

  Surroundings { highs: tops, edges }
}

// Resizing moves an edge by up to a pixel or so, which changes a cell by this share of the edge's
// height. That's next to nothing for a full-size photo.
fn edge_drift(shortest_side: Int) -> F64 { min(0.05 + 1.5 * F64(side) / F64(shortest_side), 0.75) }

// Whether a brightness curve takes `before` to `after`.
simd fn is_derived(
  after: Thumbnail,
  near_after: Surroundings,
  before: Thumbnail,
  near_before: Surroundings,
  drift: F64,
) -> Bool {
  // A cell beside one that has burnt out is partly burnt out too, so keep it out of the fit.
  var trusted = [u8(0); sample_count], edges = [u8(0); sample_count]
  for i in 0..sample_count {
    is_burnt = (near_after.highs[i] >= tone.white) & (near_before.highs[i] < tone.white)
    trusted[i] = if is_burnt { 255 } else { after.samples[i] }

    // Only an edge that's in both pictures counts, or an added object would excuse itself.
    edges[i] = min(near_before.edges[i], near_after.edges[i])
  }

  curve = Curve.fit(before.samples, trusted)
  var squares = [0.0; 8]
  for y in 0..side {
    var worst = [0.0; 8]
    for block in 0..row_samples / 8 {
      for k in 0..8 {
        i = y * row_samples + 8 * block + k
        miss = (curve.apply(before.samples[i]) - F64(after.samples[i])).abs()
        error = max(miss - drift * F64(edges[i]), 0.0)
        squares[k] += error * error
        worst[k] = max(worst[k], error)
      }
    }

    if not worst.all(error => error <= max_local_error) { return false }
  }

  (squares.sum() / F64(sample_count)).sqrt() <= max_overall_error * after.contrast()
}

// Whether `duplicate` shows the same as `original`, and nothing more. `shortest_side` is the least
// width or height of the two pictures, in pixels.
pub fn is_copy(duplicate: Thumbnail, original: Thumbnail, shortest_side: Int) -> Bool {
  near_duplicate = Surroundings(duplicate)
  near_original = Surroundings(original)
  drift = edge_drift(shortest_side)
  if is_derived(duplicate, near_duplicate, original, near_original, drift) { return true }

  // The curve can follow a change of gamma without being able to undo it. So try the other
  // direction too, unless `original` has lost more to black and white.
  original.clipped_samples() <= duplicate.clipped_samples()
    and is_derived(original, near_original, duplicate, near_duplicate, drift)
}
