import random
import ./canvas { Canvas }
import ./netpbm { Layout, MaxValue }
import ./plain { Model }

pub fn photo(name: Str, drawn: Canvas) -> Photo {
  canvas.photo(name, drawn.samples.size, drawn.picture())
}

// One scene fading into another. Neighboring steps match, and distant ones don't.
fn fade(step: Int) -> Photo {
  (from, to) = (canvas.noise(1, 4, 4, 1).resized(32, 32), canvas.noise(2, 4, 4, 1).resized(32, 32))
  photo(
    "{step}",
    from.repainted((x, y, _) => (from.at(x, y, 0) * (30 - step) + to.at(x, y, 0) * step) / 30),
  )
}

// The removals that the first two checks alone give, for tests that aren't about the third.
pub fn by_thumbnails(photos: [Photo], per_round: RoundSize = search.round_size) -> List<Removal> {
  removals(photos, (_, _, _) => true, per_round)
}

fn pairs(photos: [Photo]) -> List<(Int, Int)> {
  by_thumbnails(photos).map(removal => (Int(removal.duplicate), Int(removal.keeper)))
}

expect by_thumbnails([]).is_empty()

test "a copy of a copy is kept if it doesn't match what's kept" {
  photos = [fade(0), fade(1), fade(2)]
  expect photos[2].picture.passes_second_check(photos[1].picture, :same)
  expect pairs(photos) == [(1, 0)]
}

test "a photo whose first match is removed can still match a kept one" {
  expect pairs([fade(0), fade(1), fade(3), fade(2)]) == [(1, 0), (3, 2)]
}

test "it agrees with trying each kept photo in turn" (steps: [u8; 36]) {
  photos = steps.map(step => fade(step % 31))
  var kept = List<Int>(), expected = List<(Int, Int)>()
  for at, each_photo in photos {
    match kept.first_where(
      other => each_photo.picture.passes_second_check(photos[other].picture, :same)
    ) {
      some(keeper) => expected.push((at, keeper))
      none => kept.push(at)
    }
  }

  expect pairs(photos) == expected
}

test "it agrees with the plain rules, in rounds of any size" (seed: u16) {
  drawn = canvas.album(seed, 14)
  found = by_thumbnails(drawn.map(each_one => photo("", each_one)), 1 + seed % 16)
  expect found.map(it => (Int(it.duplicate), Int(it.keeper), it.way, it.distance))
    == plain.removals(drawn.map(Model.new))
}

// Stands in for the third check, and refuses about half of the pairs.
fn is_passed(seed: u16, at: Int, keeper: Int, way: Orientation) -> Bool {
  var rng = random.new(((Int(seed) * 64 + at) * 64 + keeper) * 8 + Int(way))
  rng.below(2) == 0
}

test "it agrees with the plain rules, whichever pairs the third check refuses" (seed: u16) {
  var rng = random.new(seed), drawn = canvas.album(seed, 8)
  while drawn.size < 16 { drawn.push(drawn[rng.below(drawn.size)]) }
  found = removals(
    drawn.map(each_one => photo("", each_one)),
    (at, entry, _) => is_passed(seed, at, entry.position, entry.way),
    1 + seed % 16,
  )

  expect found.map(it => (Int(it.duplicate), Int(it.keeper), it.way, it.distance))
    == plain.removals_if(
      drawn.map(Model.new),
      0,
      (at, keeper, way) => is_passed(seed, at, keeper, way),
    )
}

// Only the header's depth changes, since a picture's samples are scaled to 8 bits as it's read.
fn Canvas.at_depth(self, max_value: MaxValue) -> Canvas {
  Canvas { ..self, layout: Layout { ..@layout, max_value } }
}

const depths: List<MaxValue> = [15, 255, 256, 1023, 4095, 65_535]

test "at any mix of depths, each copy goes with the best kept one that's as deep" (seed: u16) {
  var rng = random.new(seed)
  drawn = canvas.album(seed, 14).map(each_one => each_one.at_depth(depths[rng.below(depths.size)]))
  found = by_thumbnails(drawn.map(each_one => photo("", each_one)), 1 + seed % 16)
  for removal in found {
    expect drawn[removal.keeper].layout.max_value >= drawn[removal.duplicate].layout.max_value
  }

  expect found.map(it => (Int(it.duplicate), Int(it.keeper), it.way, it.distance))
    == plain.removals(drawn.map(Model.new))
}

test "depth comes after size, and before sharpness" {
  scene = canvas.scene(1)
  var photos = [
    photo("small", scene.resized(48, 36).at_depth(65_535)),
    photo("sharp", scene.at_depth(1023)),
    photo("blurred", scene.blurred().at_depth(4095)),
  ]
  rank(edit photos)
  expect photos.map(ranked => ranked.name).join(",") == "blurred,sharp,small"
  expect pairs(photos) == [(1, 0)]
}

test "size comes first, then sharpness, and then the name" {
  scene = canvas.scene(1)
  var photos = [
    photo("a", scene.resized(48, 36)),
    photo("b", scene.blurred()),
    photo("c copy", scene),
    photo("d", scene),
    photo("c", scene),
  ]
  rank(edit photos)
  expect photos.map(ranked => ranked.name).join(",") == "c,d,c copy,b,a"
  expect pairs(photos) == [(1, 0), (2, 0), (3, 0), (4, 0)]
}

fn original_photo(name: Str, drawn: Canvas) -> Photo {
  Photo { ..photo(name, drawn), is_original: true }
}

fn advice(take photos: List<Photo>) -> List<Text> {
  rank(edit photos)
  by_thumbnails(photos).map(it => "{photos[it.duplicate].name} for {photos[it.keeper].name}")
}

test "a sharper copy goes with the best original, and the other originals stay" {
  scene = canvas.scene(1)
  expect advice([
    photo("sharp", scene),
    original_photo("softer", scene.blurred().blurred()),
    original_photo("soft twin", scene.blurred()),
    original_photo("soft", scene.blurred()),
  ]) == ["sharp for soft"]
}

test "a larger or deeper picture stays beside an original, and has copies of its own" {
  scene = canvas.scene(1)
  better = if each(true, false) { scene.resized(192, 144) } else { scene.at_depth(65_535) }
  expect advice([
    photo("better", better),
    photo("better twin", better),
    photo("same", scene),
    original_photo("original", scene),
  ]) == ["better twin for better", "same for original"]
}

test "a copy that's deeper than the best original goes with one that's deep enough" {
  scene = canvas.scene(1)
  expect advice([
    original_photo("poster", scene.resized(192, 144)),
    original_photo("master", scene.at_depth(65_535)),
    photo("proof", scene.at_depth(4095)),
  ]) == ["proof for master"]
}

test "with any originals, it agrees with the plain rules, in rounds of any size" (seed: u16) {
  var rng = random.new(seed)
  drawn = canvas.album(seed, 14).map(each_one => each_one.at_depth(depths[1 + rng.below(2)]))
  var photos = List.filled_by(14, n => {
    Photo { ..photo("x".repeat(n), drawn[n]), is_original: rng.below(3) == 0 }
  })

  rank(edit photos)
  originals = photos.count(each_one => each_one.is_original)
  expect photos[..originals].all(each_one => each_one.is_original)
  found = by_thumbnails(photos, 1 + seed % 16)
  expect found.map(it => (Int(it.duplicate), Int(it.keeper), it.way, it.distance))
    == plain.removals(photos.map(each_one => Model(drawn[each_one.name.size])), originals)
}
