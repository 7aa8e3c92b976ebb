// Shows that no brightness curve takes one thumbnail to another, usually from a part of each.
//
// Whatever the curve is, it takes equal levels to equal levels. So none fits if two samples were
// equal, and have ended up too far apart for both to be near any one level. A good guess at one of
// the two, a witness, is where an object has appeared.
import masks
import ./likeness { Study }
import ./thumbnail { sample_count }
import ./tone

// The samples are read in runs, which are a vector and a line of the cache.
pub const run_size = 64
pub const run_count = sample_count / run_size
pub type Run = u8 where it < run_count

// A part is every fourth run, so it's spread over the whole picture.
const part_count = 4
const part_size = run_count / part_count

inline fn average(a: u8, b: u8) -> u8 { u8((u16(a) + u16(b) + 1) / 2) }

// Returns a witness from `count` runs of a part. It prefers a sample that has changed a lot, at an
// edge that's new and not at one that's in both pictures.
simd fn find(after: Study, before: Study, first: Size, count: Size) -> Int {
  require count > 0, first + part_count * (count - 1) < run_count
  claim 0 <= result < sample_count
  claim never panics

  var scores = [u8(0); run_size], runs = [u8(first); run_size]
  for n in 0..count {
    run = first + part_count * n
    for k in 0..run_size {
      i = run_size * run + k
      change = tone.difference(after.small.samples[i], before.small.samples[i])
      shared_edge = min(after.edges[i], before.edges[i])
      new_edge = after.edges[i] - shared_edge
      score = average(min(change, new_edge), change).saturating_sub(average(shared_edge, 0))
      runs[k] = if score > scores[k] { u8(run) } else { runs[k] }
      scores[k] = max(scores[k], score)
    }
  }

  var best: u8 = 0
  for k in 0..run_size {
    invariant (k == 0 and best == 0) or any done in 0..k { scores[done] == best }

    best = max(best, scores[k])
  }

  lane = masks.first_set_bit(masks.bitmask_x64(k => scores[k] == best))
  run_size * Int(runs[lane]) + lane
}

// How far an edge may move a sample, rounded up. `drift` is in 256ths.
pub inline fn leeway(edge: u8, drift: u8) -> u8 { u8((u16(edge) * u16(drift) + 255) >> 8) }

// Whether a sample in those runs was equal to the witness, and has ended up too far from it.
simd fn is_borne_out(
  witness: Int,
  after: Study,
  before: Study,
  first: Size,
  count: Size,
  drift: u8,
) -> Bool {
  require first + part_count * (count - 1) < run_count
  proved require 0 <= witness < sample_count, drift <= 193
  claim never panics
  claim if result { is_witness(after, before, drift, witness) }

  (level_before, level_after) = (before.small.samples[witness], after.small.samples[witness])
  allowed = u8(
    2 * likeness.max_local_error + leeway(min(after.edges[witness], before.edges[witness]), drift)
  )
  var widest = [u8(0); run_size]
  for n in 0..count {
    invariant every gap in widest { gap <= allowed or is_witness(after, before, drift, witness) }

    for k in 0..run_size {
      i = run_size * (first + part_count * n) + k
      edge = min(after.edges[i], before.edges[i])
      gap = tone.difference(after.small.samples[i], level_after).saturating_sub(leeway(edge, drift))
      widest[k] = max(widest[k], if before.small.samples[i] == level_before { gap } else { 0 })
    }
  }

  masks.bitmask_x64(k => widest[k] > allowed) != 0
}

spec fn is_witness(after: Study, before: Study, drift: u8, witness: Int) -> Bool {
  any other in 0..sample_count { likeness.clash(after, before, drift, witness, other) }
}

pub fn in_256ths(edge_drift: F64) -> u8 { u8((edge_drift * 256.0).to_int_clamped(0, 254) + 1) }

// Like `rules_out`, but only looks in one run. What sets a picture apart from one look-alike
// usually sets it apart from the rest, so it's worth trying the run that last did.
pub fn rules_out_at(after: Study, before: Study, edge_drift: F64, run: Run) -> Bool {
  proved require 0.0 <= edge_drift <= 0.75
  claim never panics
  claim if result and identical(edge_drift, likeness.edge_drift(after, before)) {
    likeness.has_clash(after, before)
  }

  is_borne_out(find(after, before, run, 1), after, before, run, 1, in_256ths(edge_drift))
}

// True only if no brightness curve takes `before` to `after`. Then `lead` is the witness's run.
pub fn rules_out(after: Study, before: Study, edge_drift: F64, edit lead: Run?) -> Bool {
  proved require 0.0 <= edge_drift <= 0.75
  claim never panics
  claim if result and identical(edge_drift, likeness.edge_drift(after, before)) {
    likeness.has_clash(after, before)
  }

  drift = in_256ths(edge_drift)

  // Each part's witness is tried in its own part, and only then in the others.
  var witnesses = [0; part_count]
  for shift in 0..part_count {
    for own in 0..part_count {
      if shift == 0 { witnesses[own] = find(after, before, own, part_size) }
      part = (own + shift) % part_count
      if is_borne_out(witnesses[own], after, before, part, part_size, drift) {
        lead = u8(witnesses[own] / run_size)
        return true
      }
    }
  }

  false
}
