import random
import ./canvas { Canvas }

fn agree_with(
  duplicate: Canvas,
  keeper: Canvas,
  way: Orientation,
  edit telltales: Telltales,
) -> Bool {
  agree(
    duplicate.picture(),
    keeper.picture(),
    way,
    edit telltales,
    area => duplicate.plane(area),
    area => keeper.plane(area),
  )
}

fn passes(duplicate: Canvas, keeper: Canvas, way: Orientation = :same) -> Bool {
  var telltales = Telltales()
  agree_with(duplicate, keeper, way, edit telltales)
}

// A smooth slope from 100 to 200.
fn slope(width: Int, height: Int) -> Canvas {
  canvas.draw(width, height, 1, (x, y, _) => 100 + 100 * (x + y) / (width + height))
}

// Crisp boxes and hairlines, which are the hardest to tell from damage once they're blurred.
fn chart(seed: u16) -> Canvas {
  var rng = random.new(seed), drawn = slope(160, 120)
  for n in 0..12 {
    (width, height) = (if n < 2 { 1 } else { 5 + rng.below(40) }, 5 + rng.below(40))
    drawn = drawn.with_box(rng.below(150), rng.below(110), width, height, 20 + rng.below(210))
  }

  drawn
}

test "a picture of any shape agrees with itself, turned and resized" (seed: u16, way: Orientation) {
  var rng = random.new(seed)
  drawn = canvas.noise(seed, 1 + rng.below(1 << rng.below(9)), 1 + rng.below(70), 3)
  if drawn.picture().look is :blank(_) { return }
  expect passes(drawn.oriented(way), drawn, way)
  large = drawn.resized(drawn.layout.width * 2 + 1, drawn.layout.height * 3 / 2)
  if large.picture().look is :detailed(_) { expect passes(drawn.oriented(way), large, way) }
}

type Passes = Int where 1 <= it <= 6

test "blur and grain are no difference, whichever picture has them" (seed: u16, times: Passes) {
  var rng = random.new(seed)
  drawn = chart(seed)
  grainy = drawn.toned(level => level + rng.below(10 * times + 1) - 5 * times)
  for edited in [drawn.softened(times), grainy] {
    expect passes(edited, drawn) and passes(drawn, edited)
  }
}

test "a change of brightness is no difference" (seed: u16) {
  drawn = chart(seed)
  for edited in [
    drawn.toned(level => level + 25),
    drawn.toned(level => level / 5),
    drawn.toned(level => (255 * level).isqrt()),
    drawn.toned(level => level * level / 255),
  ] {
    expect passes(edited, drawn) and passes(drawn, edited)
  }
}

test "only the duplicate may have lost a mark to white, and only if it was brightened" {
  drawn = slope(160, 120).with_box(100, 60, 40, 40, 255)
  marked = drawn.with_box(110, 70, 8, 8, 180)
  washed_out = marked.toned(level => level + 80)
  expect passes(washed_out, marked) and not passes(marked, washed_out)
  expect not passes(drawn, marked)
}

// These places are at the picture's edges, and at the seams of blocks, tiles and parts.
test "a speck is seen wherever it is" {
  (left, top) = each((0, 0), (30, 30), (254, 8), (4094, 20), (4096, 0), (4129, 33))
  is_turned = each(false, true)
  drawn = slope(4133, 37)
  marked = drawn.with_box(left, top, 4, 4, 0)
  way = if is_turned { Orientation.turned_left } else { :same }
  expect not passes(marked, drawn.oriented(way), way.inverse())
  expect not passes(drawn, marked.oriented(way), way.inverse())
}

test "a soft blot is seen, though none of its steps is tall" {
  drawn = slope(160, 120)
  expect not passes(drawn.with_box(60, 40, 30, 30, 60).softened(30), drawn)
}

test "a faint line only counts if the rest of the picture is untouched" {
  drawn = chart(1).with_box(0, 90, 160, 30, 150)
  lined = drawn.with_box(0, 105, 160, 1, 95)
  expect not passes(lined, drawn) and not passes(drawn, lined)
  expect passes(lined.toned(level => level + 5), drawn)
}

test "telltales don't change the answer" (seed: u16, way: Orientation) {
  var rng = random.new(seed), telltales = Telltales()
  drawn = chart(seed)
  for _ in 0..4 {
    marked = drawn.with_box(rng.below(160), rng.below(120), 1 + rng.below(8), 3, rng.below(256))
    duplicate =
      [marked.halved(), marked.softened(1), marked.resized(133, 100)][rng.below(3)].oriented(way)
    telltales.corners.push((rng.below(200), rng.below(200)))
    expect agree_with(duplicate, drawn, way, edit telltales) == passes(duplicate, drawn, way)
  }
}

test "a telltale saves reading the rest" {
  drawn = slope(600, 600)
  marked = drawn.with_box(500, 500, 6, 6, 0)
  var telltales = Telltales(), pixels = 0
  expect not agree_with(marked, drawn, :same, edit telltales)
  expect not agree(
    marked.picture(),
    drawn.picture(),
    :same,
    edit telltales,
    area => marked.plane(area),
    area => {
      pixels += area.across.size() * area.down.size()
      drawn.plane(area)
    },
  )

  expect pixels == 80 * 80
}
