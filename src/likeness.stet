// The second check: whether one thumbnail is another with its brightness changed.
//
// It has a direction. Brightening can wipe out detail but can't add any, so a washed-out picture is
// a copy of its original, and the original isn't a copy of it.
import ./surroundings
import ./thumbnail { Samples, Thumbnail, row_samples, sample_count, side }
import ./tone { Curve }
import ./estimate { Basis }
import ./orientation { Orientation }
import ./picture { Picture }

// What may be left unexplained: across the picture, as a share of the copy's contrast, and in any
// one sample, in levels. The first rejects a similar view, and the second a small added object.
const max_overall_error = 0.05
pub const max_local_error = 24

// A picture's thumbnail, with what every comparison needs to know about it.
pub data Study {
  small: Thumbnail = Thumbnail { samples: [0; sample_count] },
  edges: Samples = [0; sample_count],
  clipped: Int = 0,
  shorter_side: Int = 1,
  basis: Basis = estimate.no_basis,
}

// Makes this the study of a picture that isn't nearly blank, turned that way.
pub fn Study.examine(edit self, picture: Picture, way: Orientation) {
  detail = picture.detail()
  detail.thumbnail.turn_into(edit @small.samples, way)
  surroundings.find_edges(@small, edit @edges)
  (@clipped, @shorter_side) = (detail.clipped, picture.layout.shorter_side())
  @basis = detail.basis
}

// Resizing moves an edge by up to a pixel or so, which changes a cell by this share of the edge's
// height. That's next to nothing for a full-size photo.
pub fn edge_drift(a: Study, b: Study) -> F64 {
  min(0.05 + 1.5 * F64(side) / F64(min(a.shorter_side, b.shorter_side)), 0.75)
}

pub fn overall_limit(after: Study) -> F64 { max_overall_error * after.small.contrast() }

// A cell beside one that has burnt out is partly burnt out too, so keep it out of the fit.
pub simd fn fit(before: Study, after: Study) -> Curve {
  if after.clipped == 0 { return Curve.fit(before.small.samples, after.small.samples) }

  (highs_before, highs_after) = (surroundings.highs(before.small), surroundings.highs(after.small))
  var trusted = [u8(0); sample_count]
  for i in 0..sample_count {
    is_burnt = (highs_after[i] >= tone.white) & (highs_before[i] < tone.white)
    trusted[i] = if is_burnt { 255 } else { after.small.samples[i] }
  }

  Curve.fit(before.small.samples, trusted)
}

// Whether a brightness curve takes `before` to `after`.
pub simd fn is_derived(after: Study, before: Study) -> Bool {
  (curve, drift) = (fit(before, after), edge_drift(before, after))
  var squares = [0.0; 8]
  for y in 0..side {
    var worst = [0.0; 8]
    for block in 0..row_samples / 8 {
      for k in 0..8 {
        i = y * row_samples + 8 * block + k

        // Only an edge that's in both pictures counts, or an added object would excuse itself.
        edge = min(before.edges[i], after.edges[i])
        miss = (curve.apply(before.small.samples[i]) - F64(after.small.samples[i])).abs()
        error = max(miss - drift * F64(edge), 0.0)
        squares[k] += error * error
        worst[k] = max(worst[k], error)
      }
    }

    if not worst.all(error => error <= F64(max_local_error)) { return false }
  }

  (squares.sum() / F64(sample_count)).sqrt() <= overall_limit(after)
}

// Whether `duplicate` shows the same as `original` turned that way, and nothing more. Neither may
// be nearly blank.
pub fn is_copy(duplicate: Picture, original: Picture, way: Orientation) -> Bool {
  var mine = Study {}, theirs = Study {}
  mine.examine(duplicate, :same)
  theirs.examine(original, way)

  // The curve can follow a change of gamma without being able to undo it. So try the other
  // direction too, unless `original` has lost more to black and white.
  is_derived(mine, theirs) or (theirs.clipped <= mine.clipped and is_derived(theirs, mine))
}
