// The second check: whether one thumbnail is another with its brightness changed.
//
// It has a direction. Brightening can wipe out detail but can't add any, so a washed-out picture
// passes as a duplicate of the intact one, and the intact one doesn't pass as a duplicate of it.
part proofs/likeness

import ./surroundings
import ./texture
import ./thumbnail { Clipped, Samples, Thumbnail, row_samples, sample_count, side }
import ./tone { Curve }
import ./witness
import ./estimate { Basis }
import ./netpbm { Side }
import ./orientation { Orientation }
import ./picture { Picture }

// What may be left unexplained: across the picture, as a share of the copy's contrast, and in any
// one sample, in levels. The first rejects a similar view, and the second a small added object.
const max_overall_error = 0.05
pub const max_local_error = 24

// A picture's thumbnail, with what every comparison needs to know about it.
pub data Study {
  small: Thumbnail = Thumbnail { samples: [0; sample_count] },
  edges: Samples = [0; sample_count],
  clipped: Clipped = Clipped {},
  shorter_side: Side = 1,
  basis: Basis = estimate.no_basis,
}

pub spec fn Study.is_of(self, picture: Picture, way: Orientation) -> Bool {
  opaque

  picture.look is :detailed(detail)
    and (every i in 0..sample_count {
      @small.samples[i] == detail.thumbnail.sample(thumbnail.source(way, i))
    })
    and (every i in 0..sample_count { @edges[i] == surroundings.edge(@small.samples, i) })
    and @clipped == detail.clipped
    and @shorter_side == picture.layout.shorter_side()
    and identical(@basis, detail.basis)
}

// Makes this the study of a picture that isn't nearly blank, turned that way.
pub fn Study.examine(edit self, picture: Picture, way: Orientation) {
  proved require picture.look is :detailed(_)
  claim never panics
  claim @is_of(picture, way)

  detail = picture.detail()
  detail.thumbnail.turn_into(edit @small.samples, way)
  surroundings.find_edges(@small, edit @edges)
  (@clipped, @shorter_side) = (detail.clipped, picture.layout.shorter_side())
  @basis = detail.basis
}

pub fn Study.new(picture: Picture, way: Orientation) -> Study {
  proved require picture.look is :detailed(_)
  claim never panics
  claim result.is_of(picture, way)

  var study = Study {}
  study.examine(picture, way)
  study
}

// Resizing moves an edge by up to a pixel or so, which changes a cell by this share of the edge's
// height. That's next to nothing for a full-size photo. Between pictures of one size nothing has
// moved, though a change of brightness still alters a cell on an edge a little.
pub fn resize_drift(a: Study, b: Study) -> F64 { drift_for(a.shorter_side, b.shorter_side) }

// A backdrop that's white already can't be brightened, so a cell that's partly backdrop changes by
// less than the curve says. The same goes for darkening a black one.
const backdrop_drift = 0.2

// The share of an edge's height by which a cell may miss the curve.
pub fn edge_drift(a: Study, b: Study) -> F64 {
  if a.clipped.shares_backdrop_with(b.clipped) {
    max(resize_drift(a, b), backdrop_drift)
  } else {
    resize_drift(a, b)
  }
}

fn drift_for(a: Side, b: Side) -> F64 {
  claim 0.0 <= result <= 0.75

  min(0.05 + 1.5 * F64(side) / F64(min(a, b)), if a == b { 0.1 } else { 0.75 })
}

pub fn overall_limit(after: Study) -> F64 { max_overall_error * after.small.contrast() }

// A cell beside one that has burnt out is partly burnt out too, so keep it out of the fit.
pub simd fn fit(before: Study, after: Study) -> Curve {
  if after.clipped.total() == 0 { return Curve.fit(before.small.samples, after.small.samples) }

  (highs_before, highs_after) = (surroundings.highs(before.small), surroundings.highs(after.small))
  var trusted = [u8(0); sample_count]
  for i in 0..sample_count {
    is_burnt = (highs_after[i] >= tone.white) & (highs_before[i] < tone.white)
    trusted[i] = if is_burnt { 255 } else { after.small.samples[i] }
  }

  Curve.fit(before.small.samples, trusted)
}

inline fn unexplained(expected: F64, level: u8, edge: u8, drift: F64) -> F64 {
  max((expected - F64(level)).abs() - drift * F64(edge), 0.0)
}

// Whether two samples were equal, and have ended up too far apart for both to be near any one
// level. Then no curve fits.
pub spec fn has_clash(after: Study, before: Study) -> Bool {
  opaque

  spec drift = witness.in_256ths(edge_drift(after, before))
  any i in 0..sample_count {
    any j in 0..sample_count { clash(after, before, drift, i, j) }
  }
}

// Whether a brightness curve takes `before` to `after`.
pub simd fn is_derived(after: Study, before: Study) -> Bool {
  claim if result { not has_clash(after, before) }

  (curve, drift) = (fit(before, after), edge_drift(before, after))
  var squares = [0.0; 8]
  for y in 0..side {
    invariant every i in 0..y * row_samples { is_explained(after, before, curve, drift, i) }

    var worst = [0.0; 8]
    for block in 0..row_samples / 8 {
      invariant every i in y * row_samples..y * row_samples + 8 * block {
        if worst[i % 8] <= 24.0 { is_explained(after, before, curve, drift, i) }
      }

      for k in 0..8 {
        invariant every i in y * row_samples..y * row_samples + 8 * block + k {
          if worst[i % 8] <= 24.0 { is_explained(after, before, curve, drift, i) }
        }

        i = y * row_samples + 8 * block + k

        // Only an edge that's in both pictures counts, or an added object would excuse itself.
        edge = min(before.edges[i], after.edges[i])
        error =
          unexplained(curve.apply(before.small.samples[i]), after.small.samples[i], edge, drift)
        prove i % 8 == k and (error <= 24.0) == is_explained(after, before, curve, drift, i)
        squares[k] += error * error
        worst[k] = max(worst[k], error)
      }
    }

    if not worst.all(error => error <= F64(max_local_error)) { return false }
  }

  proof explained_never_clash(after, before, curve, drift)
  (squares.sum() / F64(sample_count)).sqrt() <= overall_limit(after)
}

// Whether the duplicate's thumbnail shows the same as the keeper's turned that way, and no more.
pub fn thumbnails_agree(duplicate: Picture, keeper: Picture, way: Orientation) -> Bool {
  proved require duplicate.look is :detailed(_), keeper.look is :detailed(_)
  claim never panics
  claim terminates

  (mine, theirs) = (Study(duplicate, :same), Study(keeper, way))
  if not texture.agrees(mine, theirs) { return false }

  // The curve can follow a change of gamma, or one that stops at a white backdrop, without being
  // able to undo it. So try the other direction too. The textures and the third check see to it
  // that `keeper` hasn't lost anything.
  is_derived(mine, theirs) or is_derived(theirs, mine)
}
