part of likeness

spec fn shared_edge(after: Study, before: Study, i: Int) -> u8 {
  require 0 <= i < sample_count

  min(before.edges[i], after.edges[i])
}

pub spec fn clash(after: Study, before: Study, drift: u8, i: Int, j: Int) -> Bool {
  0 <= i < sample_count
    and 0 <= j < sample_count
    and before.small.samples[i] == before.small.samples[j]
    and (Int(after.small.samples[i]) - after.small.samples[j]).abs()
      > 2 * max_local_error
        + witness.leeway(shared_edge(after, before, i), drift)
        + witness.leeway(shared_edge(after, before, j), drift)
}

spec fn is_explained(after: Study, before: Study, curve: Curve, drift: F64, i: Int) -> Bool {
  opaque

  if not 0 <= i < sample_count { return false }
  expected = curve.apply(before.small.samples[i])
  unexplained(expected, after.small.samples[i], shared_edge(after, before, i), drift) <= 24.0
}

proof fn leeway_covers_drift(drift: F64, edge: u8) {
  require 0.0 <= drift <= 0.75
  claim drift * F64(edge) <= F64(witness.leeway(edge, witness.in_256ths(drift))) + 0.01
}

proof fn explained_is_near(expected: F64, level: u8, edge: u8, drift: F64) {
  spec leeway = witness.leeway(edge, witness.in_256ths(drift))

  require 0.0 <= drift <= 0.75, unexplained(expected, level, edge, drift) <= 24.0
  require expected != expected or 0.0 <= expected <= 255.0

  claim 0.0 <= expected <= 255.0 and (expected - F64(level)).abs() <= 24.1 + F64(leeway)

  leeway_covers_drift(drift, edge)
}

proof fn near_one_level(expected: F64, a: u8, b: u8, a_leeway: u8, b_leeway: u8) {
  require 0.0 <= expected <= 255.0
  require (expected - F64(a)).abs() <= 24.1 + F64(a_leeway)
  require (expected - F64(b)).abs() <= 24.1 + F64(b_leeway)
  claim (Int(a) - b).abs() <= 48 + a_leeway + b_leeway
}

proof fn explained_never_clash(after: Study, before: Study, curve: Curve, drift: F64) {
  require identical(drift, edge_drift(after, before))
  require every i in 0..sample_count { is_explained(after, before, curve, drift, i) }
  claim not has_clash(after, before)

  steps = witness.in_256ths(drift)
  prove every i in 0..sample_count {
    every j in 0..sample_count { not clash(after, before, steps, i, j) }
  } by {
    expected = curve.apply(before.small.samples[i])
    (a, a_edge) = (after.small.samples[i], shared_edge(after, before, i))
    (b, b_edge) = (after.small.samples[j], shared_edge(after, before, j))
    explained_is_near(expected, a, a_edge, drift)
    explained_is_near(expected, b, b_edge, drift)
    near_one_level(expected, a, b, witness.leeway(a_edge, steps), witness.leeway(b_edge, steps))
  }
}

pub proof fn studies_are_alike(a: Study, b: Study, picture: Picture, way: Orientation) {
  require a.is_of(picture, way), b.is_of(picture, way)
  claim identical(a, b)
}

// `turned` is `study`, turned that way.
pub spec fn Study.is_turned(self, study: Study, way: Orientation) -> Bool {
  opaque

  @shorter_side == study.shorter_side and @clipped == study.clipped and every i in 0..sample_count {
    @small.samples[i] == study.small.samples[thumbnail.source(way, i)]
      and @edges[i] == study.edges[thumbnail.source(way, i)]
  }
}

pub proof fn studies_turn(turned: Study, study: Study, picture: Picture, way: Orientation) {
  require turned.is_of(picture, way), study.is_of(picture, :same)
  claim turned.is_turned(study, way) and study.is_turned(turned, way.inverse())

  prove every i in 0..sample_count { turned.edges[i] == study.edges[thumbnail.source(way, i)] } by {
    surroundings.edges_turn(turned.small.samples, study.small.samples, way, i)
  }

  prove every i in 0..sample_count {
    study.small.samples[i] == turned.small.samples[thumbnail.source(way.inverse(), i)]
      and study.edges[i] == turned.edges[thumbnail.source(way.inverse(), i)]
  } by {
    thumbnail.turning_back(way, i)
  }
}

pub proof fn clashes_turn(
  after: Study,
  before: Study,
  turned_after: Study,
  turned_before: Study,
  way: Orientation,
) {
  require turned_after.is_turned(after, way), turned_before.is_turned(before, way)
  claim if has_clash(turned_after, turned_before) { has_clash(after, before) }
}
