import random
import ./canvas { Canvas }

test "a color counts as it does in a thumbnail, and gray keeps its level" (level: u8) {
  var plane = Plane.filled(Area(4, 1), 0)
  plane.set_row(0, [255, 0, 0, 0, 255, 0, 0, 0, 255, level, level, level], 3)
  expect plane.levels == [77, 149, 29, level]
}

test "any part of a turned picture turns back into the same part of the first" (
  seed: u16,
  way: Orientation,
) {
  var rng = random.new(seed)
  drawn = canvas.noise(seed, 1 + rng.below(40), 1 + rng.below(40), 3)
  area = drawn.any_area(edit rng)
  turned = drawn.oriented(way).plane(area.turned(drawn.whole(), way))
  expect turned.turned_back(area, way) == drawn.plane(area)
}

test "what's cut out beyond the edges is reflected, again and again" {
  plane = Plane { area: Area(3, 2), levels: copy "abcdef".bytes }
  area = Area { across: Span { from: -2, end: 8 }, down: Span { from: -1, end: 3 } }
  expect plane.cut_out(area).levels.utf8() == "baabccbaab".repeat(2) + "eddeffedde".repeat(2)
}

// The levels of all the pixels that one pixel of the shrunk picture overlaps.
fn covered(large: Canvas, small: Canvas, x: Int, y: Int) -> List<Int> {
  overlaps = List.filled_by(large.samples.size, n => n).filter(n => {
    (column, row) = (n % large.layout.width, n / large.layout.width)
    (column + 1) * small.layout.width > x * large.layout.width
      and column * small.layout.width < (x + 1) * large.layout.width
      and (row + 1) * small.layout.height > y * large.layout.height
      and row * small.layout.height < (y + 1) * large.layout.height
  })

  overlaps.map(n => Int(large.samples[n]))
}

test "a shrunk pixel ranges over just those that it covers" (seed: u16) {
  var rng = random.new(seed)
  large = canvas.noise(seed, 1 + rng.below(20), 1 + rng.below(20), 1)
  small = large.resized(1 + rng.below(12), 1 + rng.below(12))
  area = small.any_area(edit rng)
  range = Range(area, small.whole(), large.whole(), part => large.plane(part))
  for n, pixel in area.pieces(1, 1) {
    levels = covered(large, small, pixel.across.from, pixel.down.from)
    expect Int(range.lowest.levels[n]) == levels.min()
      and Int(range.highest.levels[n]) == levels.max()
  }
}

test "a pixel's range takes in every band that it's read in" {
  large = canvas.draw(1024, 600, 1, (x, y, _) => if x == 9 { y / 3 } else { 100 })
  range = Range(Area(1, 2), Area(1, 2), large.whole(), part => large.plane(part))
  expect range.lowest.levels == [0, 100] and range.highest.levels == [100, 199]
}
