import random
import ./canvas { Canvas }

test "the tables give every level's root" {
  for level in 0..256 {
    root = F64(F32(level).sqrt())
    expect (root * root - F64(level)).abs() <= level_error
    from_table = slope * F64(level) + (F64(bend(u8(level))) + 128.0) / bend_scale
    expect (from_table - root).abs() < root_error - level_error
  }
}

fn Curve.unclipped(self, level: u8) -> F64 { @a + @b * F64(level).sqrt() + @c * F64(level) }

// Few levels make a fit touchy, so some of these have only two or three.
fn any_picture(edit rng: random.Rng) -> Canvas {
  (base, levels) =
    (canvas.scene(u16(rng.below(4))).resized(32, 32), 2 + rng.below(1 << rng.below(8)))
  (darkest, range) = (3 + rng.below(100), 50 + rng.below(100))
  base.toned(level => darkest + level * levels / 201 * range / levels)
}

// How far the table's root is above the real one.
fn table_error(level: Int) -> F64 {
  slope * F64(level) + (F64(bend(u8(level))) + 128.0) / bend_scale - F64(level).sqrt()
}

// Random changes let the table's errors cancel, so they'd pass a bound that's far too tight.
test "the bounds hold when every change adds to the table's error" {
  (least, change) = (each(0.0, 0.02, 0.03), each(-20, 1, 20))
  ramp = canvas.draw(32, 32, 1, (x, y, _) => 24 + (32 * y + x) / 5)
  edited = ramp.toned(level => {
    error = table_error(level)
    if error > least { level + change } else if error < -least { level - change } else { level }
  })

  (after, before) = (edited.study(), ramp.study())
  (guess, curve) = (Estimate(after, before), likeness.fit(before, after))
  for level in before.small.samples {
    miss = (guess.curve.unclipped(level) - curve.unclipped(level)).abs()
    expect miss <= guess.doubt.unclipped(level).abs() + guess.margin - 0.04
  }
}

test "the real curve is within the estimate's bounds" (seed: u32) {
  var rng = random.new(seed)
  (a, b) = (any_picture(edit rng), any_picture(edit rng))
  if a.picture().look is :blank(_) or b.picture().look is :blank(_) { return }
  (after, before) = (a.study(), b.study())
  (guess, curve) = (Estimate(after, before), likeness.fit(before, after))
  for level in before.small.samples {
    miss = (guess.curve.unclipped(level) - curve.unclipped(level)).abs()
    expect miss <= guess.doubt.unclipped(level).abs() + guess.margin - 0.04
  }
}

test "it never rules out what the check accepts, whatever its lead" (seed: u16, run: Run) {
  var rng = random.new(seed), lead: Run? = run
  keeper = if seed % 2 == 0 { canvas.landscape(seed) } else { canvas.scene(seed) }
  for _ in 0..6 {
    edited = keeper.edited(edit rng).edited(edit rng)
    if edited.picture().look is :blank(_) { continue }
    (after, before) = (edited.study(), keeper.study())
    if not likeness.is_derived(after, before) { continue }
    expect not Estimate.exactly(likeness.fit(before, after)).rules_out(after, before, edit lead)
    expect after.clipped.total() > 0
      or not Estimate(after, before).rules_out(after, before, edit lead)
  }
}

test "it rules out a faint object, and remembers where" {
  before = canvas.draw(32, 32, 1, (x, y, _) => if y < 16 { 100 } else { 20 + 6 * x })
  after = before.repainted((x, y, _) => before.at(x, y, 0) + 27 * Int(x == 5 and y == 4)).study()
  var lead: Run? = none
  expect Estimate(after, before.study()).rules_out(after, before.study(), edit lead) and lead == 6
}
