import random
import ./plain

// The root mean square of what the curve leaves unexplained.
fn Curve.error(self, before: [u8], after: [u8]) -> F64 {
  var squares = 0.0
  for i, level in before { squares += (@apply(level) - F64(after[i])).powi(2) }
  (squares / F64(before.size)).sqrt()
}

fn error_after(change: fn(F64) -> F64) -> F64 {
  before = List.filled_by(256, level => u8(level))
  after = before.map(level => u8(change(F64(level)).round().to_int_clamped(0, 255)))
  Curve.fit(before, after).error(before, after)
}

test "added and multiplied light are explained, even where they clip" {
  (gain, offset) = (each(0.5, 1.0, 1.7), each(-40.0, 0.0, 60.0))
  expect error_after(level => gain * level + offset) < 0.5
}

test "a change of gamma is nearly explained" {
  // The curve bends most in the shadows, so it follows brightening better than darkening.
  (gamma, limit) = each((0.45, 2.0), (0.7, 2.0), (1.3, 3.0))
  expect error_after(level => 255.0 * (level / 255.0).pow(gamma)) < limit
}

test "a change that isn't one of brightness is left unexplained" {
  expect error_after(level => 128.0 + 100.0 * (level / 10.0).sin()) > 50.0
}

test "unchanged samples fit, however few levels they have" (levels: [u8; 2]) {
  samples = List.filled_by(3072, i => levels[i % 2])
  expect Curve.fit(samples, samples).error(samples, samples) < 0.01
}

test "a single level fits" {
  samples = List.filled(3072, u8(each(0, 148, 255)))
  expect Curve.fit(samples, samples).error(samples, samples) < 0.01
}

test "the curve is the plain one's, to the last bit" (seed: u16, size: u8) {
  var rng = random.new(seed)
  before = List.filled_by(24 * Int(size), _ => rng.below(256))
  after = before.map(level => min(level + rng.below(40), 255))
  curve = Curve.fit(before.map(level => u8(level)), after.map(level => u8(level)))
  expect (curve.a, curve.b, curve.c) == plain.fit(before, after)
}
