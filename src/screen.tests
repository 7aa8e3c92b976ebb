import random
import ./canvas { Canvas }

// Few levels make a fit touchy, and so does a picture that's mostly burnt out or black.
fn touchy_picture(edit rng: random.Rng) -> Canvas {
  seed = u16(rng.below(1000))
  base = if rng.below(2) == 0 { canvas.landscape(seed) } else { canvas.scene(seed).resized(40, 30) }
  (levels, darkest, range) =
    (2 + rng.below(1 << rng.below(8)), rng.below(200) - 60, 30 + rng.below(300))
  base.toned(level => darkest + level * levels / 201 * range / levels)
}

// Adds an object or some grain, which grows with `amount`.
fn Canvas.marred(self, seed: u16, amount: Int) -> Canvas {
  grain = canvas.noise(seed, @layout.width, @layout.height, 1)
  (left, top) = (seed % 29, seed % 23)
  @repainted(
    (x, y, color) => @at(x, y, color)
      + if seed % 2 == 0 {
        amount * Int(left <= x < left + 5 and top <= y < top + 5)
      } else {
        amount * (grain.at(x, y, 0) - 128) / 256
      }
  )
}

// Leaves out the textures, which would refuse most marred copies well before the curve's limit.
fn is_accepted(duplicate: Canvas, keeper: Picture, way: Orientation) -> Bool {
  picture = duplicate.picture()
  if picture.look is :blank(_) { return false }
  (mine, theirs) = (Study(picture, :same), Study(keeper, way))
  likeness.is_derived(mine, theirs) or likeness.is_derived(theirs, mine)
}

// A bound that's too tight shows at the limit, so this looks for the worst copy that's accepted.
test "the estimate doesn't misjudge a copy that only just passes" (seed: u16, way: Orientation) {
  set_time_limit(120s)
  var rng = random.new(seed)
  drawn = touchy_picture(edit rng)
  (gain, lift) = (60 + rng.below(100), rng.below(80) - 40)
  toned = drawn.toned(level => level * gain / 100 + lift).oriented(way)

  // Edges are allowed to drift much further if the sizes differ.
  times = 1 + rng.below(2)
  keeper = drawn.resized(times * drawn.layout.width, times * drawn.layout.height).picture()
  if keeper.look is :blank(_) or not is_accepted(toned, keeper, way) { return }

  var amount = 0
  for bit in reverse 0..7 {
    if is_accepted(toned.marred(seed, amount + (1 << bit)), keeper, way) { amount += 1 << bit }
  }

  expect not is_misjudged(toned.marred(seed, amount).picture(), keeper, way)
}

test "a picture's exact copy is never misjudged" (levels: [u8; 6], way: Orientation) {
  drawn = canvas.draw(24, 18, 1, (x, y, _) => levels[(x / 3 + y / 5) % 6])
  if drawn.picture().look is :blank(_) { return }
  expect is_accepted(drawn.oriented(way), drawn.picture(), way)
  expect not is_misjudged(drawn.oriented(way).picture(), drawn.picture(), way)
}

test "an estimate that rules a pair out is noticed" {
  expect is_ever_ruled_out(canvas.scene(1).study(), canvas.scene(2).study())
}
