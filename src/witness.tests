import random
import ./canvas

// A ramp with two flat patches of one level, which `first` and `second` are added to.
fn patches(first: Int, second: Int) -> Study {
  drawn = canvas.draw(32, 32, 1, (x, y, _) => {
    if x >= 8 { 6 * x } else if y < 16 { 100 + first } else { 100 + second }
  })

  drawn.study()
}

test "equal levels may end up twice the local limit apart, and no more" {
  (before, gap) = (patches(0, 0), each(47, 48, 49, 50, 51, 90))
  var lead: Run? = none
  if gap <= 48 {
    expect not rules_out(patches(0, gap), before, 0.05, edit lead)
  }

  if gap > 50 {
    expect rules_out(patches(0, gap), before, 0.05, edit lead) and lead is not none
  }
}

test "it never rules out what the check accepts" (seed: u16, run: Run) {
  var rng = random.new(seed), lead: Run? = run
  keeper = if seed % 2 == 0 { canvas.landscape(seed) } else { canvas.scene(seed) }
  for _ in 0..8 {
    edited = keeper.edited(edit rng).edited(edit rng)
    if edited.picture().look is :blank(_) { continue }
    (after, before) = (edited.study(), keeper.study())
    drift = likeness.edge_drift(after, before)
    if rules_out(after, before, drift, edit lead) or rules_out_at(after, before, drift, run) {
      expect not likeness.is_derived(after, before)
    }
  }
}
