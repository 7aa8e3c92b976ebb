// Works out the second check's curve nearly, from sums of bytes, along with a bound on how far off
// it can be. That settles almost every pair that isn't a copy, in a tenth of the time.
//
// A fit is linear in its target, and takes a picture to itself unchanged. So the curve is "no
// change", plus the fit of the changes. That needs just three sums of them: plain, times the root
// of the level, and times the level. Only the root is inexact, since it comes from a table.
import masks
import cpu/simd512
import ./likeness { Study }
import ./thumbnail { Samples, Thumbnail, sample_count }
import ./tone { Curve }
import ./witness { Run, run_count, run_size }

// A level's root is `slope * level + (bend + 128) / bend_scale`, to within `root_error`.
const slope = 3.0 / 64.0
const bend_scale = 47.0
const root_error = 0.036

// The fit uses the square of a rounded root in place of a level, and that's at most this far off.
const level_error = 0.00004

// Each entry is for `step` levels.
fn bends(step: Int) -> [i8; 64] {
  var entries = [i8(0); 64]
  for i in 0..64 {
    level = F64(step * i) + F64(step - 1) / 2.0
    bent = (level.sqrt() - slope * level) * bend_scale - 128.0
    entries[i] = i8(bent.round().to_int() else panic("a root is finite"))
  }

  entries
}

// Roots bend less from 64 up, so there four levels share an entry.
const low_bends = bends(1)
const high_bends = bends(4)

inline fn bend(level: u8) -> i8 {
  if level < 64 { low_bends[level] } else { high_bends[level >> 2] }
}

// Sums of one picture's samples, times another's bends and times its levels less 128.
data Products { with_bends: i32, with_levels: i32, distance: i32 }

simd fn Products.new(after: Samples, before: Samples) -> Products {
  simd512.enable()

  var with_bends: i32 = 0, with_levels: i32 = 0, distance: i32 = 0
  for i in 0..sample_count {
    with_bends = with_bends + i32(after[i]) * i32(bend(before[i]))
    with_levels = with_levels + i32(after[i]) * i32(i8.wrap(before[i] ^ 128))
    distance = distance + i32(tone.difference(after[i], before[i]))
  }

  Products { with_bends, with_levels, distance }
}

// What an estimate needs to know of each picture.
pub type Basis { total: i32, with_bends: i32, with_levels: i32, responses: [Curve; 3] }

pub fn Basis.new(small: Thumbnail) -> Basis {
  Products { with_bends, with_levels, .. } = Products(small.samples, small.samples)
  Basis {
    total: i32(small.total()),
    with_bends,
    with_levels,
    responses: tone.responses(small.samples),
  }
}

pub inline fn Basis.prefetch(self) {
  for i in 0..3 { @responses.prefetch(i) }
}

pub const no_basis = Basis {
  total: 0,
  with_bends: 0,
  with_levels: 0,
  responses: [Curve { a: 0.0, b: 0.0, c: 0.0 }; 3],
}

// At each level, the real curve is within `doubt` of `curve` one way or the other, plus `margin`.
pub data Estimate { curve: Curve, doubt: Curve, margin: F64 }

// Covers the rounding in a fit, whichever order it adds in, and in the F32s of `rules_out`.
fn rounding(curve: Curve) -> F64 { 0.05 + 1e-6 * curve.reach() }

pub fn Estimate.exactly(curve: Curve) -> Estimate {
  Estimate { curve, doubt: Curve { a: 0.0, b: 0.0, c: 0.0 }, margin: rounding(curve) }
}

// A fit leaves out clipped samples, which the basis has in it. So `after` can't have any.
pub fn Estimate.new(after: Study, before: Study) -> Estimate {
  require after.clipped.total() == 0

  (products, own) = (Products(after.small.samples, before.small.samples), before.basis)
  plain = F64(Int(after.basis.total) - own.total)
  by_level = F64(Int(products.with_levels) - own.with_levels) + 128.0 * plain
  by_bend = F64(Int(products.with_bends) - own.with_bends) + 128.0 * plain
  by_root = slope * by_level + by_bend / bend_scale
  [to_plain, to_root, to_level] = own.responses
  curve = Curve { a: 0.0, b: 0.0, c: 1.0 }
    .plus(to_plain, plain)
    .plus(to_root, by_root)
    .plus(to_level, by_level)
  doubt = Curve { a: 0.0, b: 0.0, c: 0.0 }.plus(to_root, root_error * F64(products.distance))
  margin = level_error * F64(products.distance) * to_level.reach()
  Estimate { curve, doubt, margin: margin + rounding(curve) + rounding(doubt) }
}

// True only if every curve that this could be leaves too much unexplained. It starts at `lead`, and
// moves that to the sample that settled it.
pub simd fn Estimate.rules_out(self, after: Study, before: Study, edit lead: Run?) -> Bool {
  (a, b, c) = (F32(@curve.a), F32(@curve.b), F32(@curve.c))
  (doubt_a, doubt_b, doubt_c) = (F32(@doubt.a), F32(@doubt.b), F32(@doubt.c))
  (drift, margin) = (F32(likeness.edge_drift(after, before)), F32(@margin))
  var squares = [F32(0); 16], run = Int(lead else 0)
  for _ in 0..run_count {
    var worst = [F32(0); 16]
    for block in 0..run_size / 16 {
      for k in 0..16 {
        i = run_size * run + 16 * block + k
        x = F32(before.small.samples[i])
        t = x.sqrt()
        expected = x.mul_add(c, t.mul_add(b, a)).clamp(0.0, 255.0)
        doubt = x.mul_add(doubt_c, t.mul_add(doubt_b, doubt_a)).abs()
        allowed = F32(min(before.edges[i], after.edges[i])).mul_add(drift, doubt + margin)
        error = max((expected - F32(after.small.samples[i])).abs() - allowed, 0.0)
        squares[k] = error.mul_add(error, squares[k])
        worst[k] = max(worst[k], error)
      }
    }

    if masks.bitmask_x16(k => worst[k] > F32(likeness.max_local_error)) != 0 {
      lead = u8(run)
      return true
    }

    // This stride is prime to the count, so it visits every run, and crosses the picture early.
    run = (run + 13) % run_count
  }

  0.999 * (F64(squares.sum()) / F64(sample_count)).sqrt() > likeness.overall_limit(after)
}
