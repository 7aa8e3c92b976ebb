// Works out how one picture's brightness was changed to give another's.
//
// The change is modeled as one curve for all three colors, `a + b√x + cx`, clipped to black and
// white. That's exact for added or multiplied light, and close for a change of gamma.
import ./thumbnail { Samples, sample_count }

const lanes = 8
pub const black = 2
pub const white = 253

pub data Curve { a: F64, b: F64, c: F64 }

pub inline fn Curve.apply(self, level: u8) -> F64 {
  (@a + @b * root(level) + @c * F64(level)).clamp(0.0, 255.0)
}

pub inline fn Curve.plus(self, other: Curve, times: F64) -> Curve {
  Curve { a: @a + times * other.a, b: @b + times * other.b, c: @c + times * other.c }
}

// No term of the curve, and no sum of them, is further from zero than this.
pub inline fn Curve.reach(self) -> F64 { @a.abs() + 16.0 * @b.abs() + 255.0 * @c.abs() }

inline fn root(level: u8) -> F64 { F32(level).sqrt() }

pub inline fn difference(a: u8, b: u8) -> u8 { max(a, b) - min(a, b) }

// A sample at black or white could have been anything beyond it, so it says little about the curve.
pub inline fn is_clipped(level: u8) -> Bool { (level <= black) | (level >= white) }

// What least squares needs. With t = √x, these are the sums of 1 to t⁴, and of y, yt and yt².
type Sums { powers: [F64; 5] = [0.0; 5], products: [F64; 3] = [0.0; 3] }

simd fn Sums.add(edit self, before: [u8], after: [u8], weight: F64) {
  require before.size == after.size, before.size % lanes == 0

  // A sample that's left out becomes zero, which adds nothing to any sum.
  var count = 0, total = 0
  for level in after {
    target = if is_clipped(level) { 0 } else { level }
    count += Int(target != 0)
    total += target
  }

  var powers = [[0.0; lanes]; 4], products = [[0.0; lanes]; 2]
  for block in 0..before.size / lanes {
    for k in 0..lanes {
      (from, to) = (i32(before[block * lanes + k]), i32(after[block * lanes + k]))
      counts = (to > black) & (to < white)
      (t, y) = (F64(F32(if counts { from } else { 0 }).sqrt()), F64(to))
      x = t * t  // The root is rounded, so with the level here the sums would disagree.
      powers[0][k] += t
      powers[1][k] += x
      powers[2][k] += x * t
      powers[3][k] += x * x
      products[0][k] = y.mul_add(t, products[0][k])  // This product is exact, so fusing is free.
      products[1][k] += y * x
    }
  }

  @powers[0] += weight * F64(count)
  @products[0] += weight * F64(total)
  for i in 0..4 { @powers[i + 1] += weight * powers[i].sum() }
  for i in 0..2 { @products[i + 1] += weight * products[i].sum() }
}

// Every fit faintly includes these levels, unchanged, so it has one answer even with no other data.
const anchors: [u8; lanes] = [4, 16, 40, 80, 120, 160, 200, 250]

// Returns the curve that best takes each sample of `before` to the same one of `after`.
pub fn Curve.fit(before: [u8], after: [u8]) -> Curve {
  require before.size == after.size, before.size % lanes == 0

  var sums = Sums {}
  sums.add(anchors, anchors, 0.01)
  sums.add(before, after, 1.0)

  sums.solve()
}

// Returns what a fit of all of `before` gains for each 1 that's added to the sum of y, yt or yt².
pub fn responses(before: Samples) -> [Curve; 3] {
  var sums = Sums {}
  sums.add(anchors, anchors, 0.01)
  sums.add(before, gray, 1.0)
  var curves = [Curve { a: 0.0, b: 0.0, c: 0.0 }; 3]
  for i in 0..3 {
    sums.products = [0.0; 3]
    sums.products[i] = 1.0
    curves[i] = sums.solve()
  }

  curves
}

const gray: Samples = [128; sample_count]

// Solves by elimination. Cramer's rule loses too many digits on a picture with few levels.
fn Sums.solve(self) -> Curve {
  [n, t, x, tx, xx] = @powers
  [y, yt, yx] = @products
  (t_spread, x_spread, t_with_x) = (x - t * t / n, xx - x * x / n, tx - t * x / n)
  (y_with_t, y_with_x) = (yt - y * t / n, yx - y * x / n)
  x_per_t = t_with_x / t_spread
  c = (y_with_x - x_per_t * y_with_t) / (x_spread - x_per_t * t_with_x)
  b = y_with_t / t_spread - c * x_per_t
  Curve { a: (y - b * t - c * x) / n, b, c }
}
