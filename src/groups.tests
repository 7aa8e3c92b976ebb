import random
import ./canvas { Canvas }
import ./closeup
import ./netpbm { Layout, MaxValue }
import ./plain { Model }

fn photo(name: Str, drawn: Canvas) -> Photo {
  canvas.photo(name, drawn.samples.size, drawn.picture())
}

// One scene fading into another. Neighboring steps match, and distant ones don't.
fn fade(step: Int) -> Photo {
  (from, to) = (canvas.noise(1, 4, 4, 1).resized(32, 32), canvas.noise(2, 4, 4, 1).resized(32, 32))
  photo(
    "{step}",
    from.repainted((x, y, _) => (from.at(x, y, 0) * (30 - step) + to.at(x, y, 0) * step) / 30),
  )
}

// The removals that the first two checks alone give, for tests that aren't about the third.
pub fn by_thumbnails(photos: [Photo], per_round: RoundSize = search.round_size) -> List<Removal> {
  removals(photos, (_, _, _) => true, per_round)
}

fn pairs(photos: [Photo]) -> List<(Int, Int)> {
  by_thumbnails(photos).map(removal => (Int(removal.duplicate), Int(removal.keeper)))
}

test "a copy of a copy is kept if it doesn't match what's kept" {
  photos = [fade(0), fade(1), fade(2)]
  expect photos[2].picture.passes_second_check(photos[1].picture, :same)
  expect pairs(photos) == [(1, 0)]
}

test "a photo whose first match is removed can still match a kept one" {
  expect pairs([fade(0), fade(1), fade(3), fade(2)]) == [(1, 0), (3, 2)]
}

test "it agrees with trying each kept photo in turn" (steps: [u8; 36]) {
  photos = steps.map(step => fade(step % 31))
  var kept = List<Int>(), expected = List<(Int, Int)>()
  for at, each_photo in photos {
    match kept.first_where(
      other => each_photo.picture.passes_second_check(photos[other].picture, :same)
    ) {
      some(keeper) => expected.push((at, keeper))
      none => kept.push(at)
    }
  }

  expect pairs(photos) == expected
}

test "it agrees with the plain rules, in rounds of any size" (seed: u16) {
  drawn = canvas.album(seed, 14)
  found = by_thumbnails(drawn.map(each_one => photo("", each_one)), 1 + seed % 16)
  expect found.map(it => (Int(it.duplicate), Int(it.keeper), it.way, it.distance))
    == plain.removals(drawn.map(Model.new))
}

// Stands in for the third check, and refuses about half of the pairs.
fn is_passed(seed: u16, at: Int, keeper: Int, way: Orientation) -> Bool {
  var rng = random.new(((Int(seed) * 64 + at) * 64 + keeper) * 8 + Int(way))
  rng.below(2) == 0
}

test "it agrees with the plain rules, whichever pairs the third check refuses" (seed: u16) {
  var rng = random.new(seed), drawn = canvas.album(seed, 8)
  while drawn.size < 16 { drawn.push(drawn[rng.below(drawn.size)]) }
  found = removals(
    drawn.map(each_one => photo("", each_one)),
    (at, entry, _) => is_passed(seed, at, entry.position, entry.way),
    1 + seed % 16,
  )

  expect found.map(it => (Int(it.duplicate), Int(it.keeper), it.way, it.distance))
    == plain.removals_if(
      drawn.map(Model.new),
      0,
      (at, keeper, way) => is_passed(seed, at, keeper, way),
    )
}

// Only the header's depth changes, since a picture's samples are scaled to 8 bits as it's read.
fn Canvas.at_depth(self, max_value: MaxValue) -> Canvas {
  Canvas { ..self, layout: Layout { ..@layout, max_value } }
}

const depths: List<MaxValue> = [15, 255, 256, 1023, 4095, 65_535]

test "at any mix of depths, each copy goes with the best kept one that's as deep" (seed: u16) {
  var rng = random.new(seed)
  drawn = canvas.album(seed, 14).map(each_one => each_one.at_depth(depths[rng.below(depths.size)]))
  found = by_thumbnails(drawn.map(each_one => photo("", each_one)), 1 + seed % 16)
  for removal in found {
    expect drawn[removal.keeper].layout.max_value >= drawn[removal.duplicate].layout.max_value
  }

  expect found.map(it => (Int(it.duplicate), Int(it.keeper), it.way, it.distance))
    == plain.removals(drawn.map(Model.new))
}

test "depth comes after size, and before sharpness" {
  scene = canvas.scene(1)
  var photos = [
    photo("small", scene.resized(48, 36).at_depth(65_535)),
    photo("sharp", scene.at_depth(1023)),
    photo("blurred", scene.blurred().at_depth(4095)),
  ]
  rank(edit photos)
  expect photos.map(ranked => ranked.name).join(",") == "blurred,sharp,small"
  expect pairs(photos) == [(1, 0)]
}

test "size comes first, then sharpness, and then the name" {
  scene = canvas.scene(1)
  var photos = [
    photo("a", scene.resized(48, 36)),
    photo("b", scene.blurred()),
    photo("c copy", scene),
    photo("d", scene),
    photo("c", scene),
  ]
  rank(edit photos)
  expect photos.map(ranked => ranked.name).join(",") == "c,d,c copy,b,a"
  expect pairs(photos) == [(1, 0), (2, 0), (3, 0), (4, 0)]
}

fn original_photo(name: Str, drawn: Canvas) -> Photo {
  Photo { ..photo(name, drawn), is_original: true }
}

fn advice(take photos: List<Photo>) -> List<Text> {
  rank(edit photos)
  by_thumbnails(photos).map(it => "{photos[it.duplicate].name} for {photos[it.keeper].name}")
}

test "a sharper copy goes with the best original, and the other originals stay" {
  scene = canvas.scene(1)
  expect advice([
    photo("sharp", scene),
    original_photo("softer", scene.blurred().blurred()),
    original_photo("soft twin", scene.blurred()),
    original_photo("soft", scene.blurred()),
  ]) == ["sharp for soft"]
}

test "a larger or deeper picture stays beside an original, and has copies of its own" {
  scene = canvas.scene(1)
  better = if each(true, false) { scene.resized(192, 144) } else { scene.at_depth(65_535) }
  expect advice([
    photo("better", better),
    photo("better twin", better),
    photo("same", scene),
    original_photo("original", scene),
  ]) == ["better twin for better", "same for original"]
}

test "a copy that's deeper than the best original goes with one that's deep enough" {
  scene = canvas.scene(1)
  expect advice([
    original_photo("poster", scene.resized(192, 144)),
    original_photo("master", scene.at_depth(65_535)),
    photo("proof", scene.at_depth(4095)),
  ]) == ["proof for master"]
}

test "with any originals, it agrees with the plain rules, in rounds of any size" (seed: u16) {
  var rng = random.new(seed)
  drawn = canvas.album(seed, 14).map(each_one => each_one.at_depth(depths[1 + rng.below(2)]))
  var photos = List.filled_by(14, n => {
    Photo { ..photo("x".repeat(n), drawn[n]), is_original: rng.below(3) == 0 }
  })

  rank(edit photos)
  originals = photos.count(each_one => each_one.is_original)
  expect photos[..originals].all(each_one => each_one.is_original)
  found = by_thumbnails(photos, 1 + seed % 16)
  expect found.map(it => (Int(it.duplicate), Int(it.keeper), it.way, it.distance))
    == plain.removals(photos.map(each_one => Model(drawn[each_one.name.size])), originals)
}

// The names of the pictures that the user is told to remove.
fn removed(drawn: [(Str, Canvas)]) -> List<Text> {
  var photos = drawn.map(((name, each_one)) => photo(name, each_one))
  rank(edit photos)
  canvases = photos.map(
    ranked => drawn[
      drawn.find_where(((name, _)) => name == ranked.name) else panic("it was drawn")
    ].1
  )
  found = removals(photos, (at, entry, edit telltales) => {
    closeup.agree(
      photos[at].picture,
      photos[entry.position].picture,
      entry.way,
      edit telltales,
      area => canvases[at].plane(area),
      area => canvases[entry.position].plane(area),
    )
  })

  found.map(removal => photos[removal.duplicate].name)
}

test "a night picture isn't removed for a larger copy that's burnt out" {
  scene = canvas.scene(1)
  night = scene.repainted((x, y, color) => if y < 40 { 0 } else { scene.at(x, y, color) + 40 })
  burnt = night.resized(192, 144).toned(level => level + 130)
  expect removed([("night", night), ("burnt", burnt)]).is_empty()
}

type Backdrop = black | white | black_and_white
type Rows = Int where 0 <= it <= 40
type Loss = Int where 60 <= it <= 110

// The subject runs from 30 to 225, and the edit turns `loss` of those levels to white or to black.
test "no picture is removed for an edit that has wiped out part of it" (
  backdrop: Backdrop,
  rows: Rows,
  loss: Loss,
  is_brightened: Bool,
  is_enlarged: Bool,
  way: Orientation,
) {
  intact = canvas.draw(64, 64, 1, (x, y, _) => {
    is_white = backdrop == :white or (backdrop == :black_and_white and x < 16)
    if y < rows { 255 * Int(is_white) } else { 30 + 195 * x / 63 }
  })

  shift = if is_brightened { 30 + loss } else { -30 - loss }
  size = if is_enlarged { 128 } else { 64 }
  edited = intact.resized(size, size).toned(level => level + shift).oriented(way)
  expect not removed([("intact", intact), ("edited", edited)]).has("intact")
}

// A page of small print, with the scanner's dark bed showing below it.
fn scanned_page(seed: u16) -> Canvas {
  var rng = random.new(seed)
  canvas.draw(400, 560, 1, (x, y, _) => {
    is_ink = 40 <= x < 360 and 40 <= y < 400 and y % 8 < 5 and rng.below(4) == 0
    if y >= 440 or is_ink { 20 } else { 245 }
  })
}

test "different pages that were scanned on a dark bed are all kept" {
  expect removed([("1", scanned_page(1)), ("2", scanned_page(2)), ("3", scanned_page(3))]) == []
}

test "a slide isn't removed for a larger one that lacks its figure" {
  empty = canvas.draw(320, 240, 1, (_, y, _) => if y < 60 { 30 } else { 230 })
  figure = empty.with_box(96, 120, 96, 60, 120)
  expect removed([("empty", empty), ("figure", figure.resized(256, 192))]) == []
}

type Subject = nothing | pattern | other_pattern | figure
type Paper = Int where 70 <= it <= 240
type Ink = Int where 24 <= it <= 60

// The subject fills a quarter of the picture, and is never as dark as the band across the top.
fn Subject.drawn(self, seed: u16, paper: Paper, ink: Ink, size: Int) -> Canvas {
  marks = canvas.noise(seed ^ u16(Int(self)), 32, 32, 1)
  cells = marks.repainted((x, y, _) => {
    if y < 10 { return 10 }
    if not (8 <= x < 24 and 14 <= y < 30) { return paper }
    match self {
      :nothing => paper
      :pattern | :other_pattern => paper - ink * marks.at(x, y, 0) / 255
      :figure => paper - ink
    }
  })

  cells.resized(size, size)
}

test "pictures of different subjects are both kept, whatever they have in common" (
  seed: u16,
  first: Subject,
  second: Subject,
  paper: Paper,
  ink: Ink,
  is_smaller: Bool,
  way: Orientation,
) {
  set_time_limit(120s)
  a = first.drawn(seed, paper, ink, 384)
  b = second.drawn(seed, paper, ink, if is_smaller { 320 } else { 384 }).oriented(way)
  expect removed([("a", a), ("b", b)]).size == Int(first == second)
}

test "a picture with muted colors isn't removed for its black-and-white version" {
  scene = canvas.scene(1).resized(192, 144)
  gray = canvas.draw(192, 144, 1, (x, y, _) => 2 * scene.at(x, y, 1) - 100)
  muted = canvas.draw(96, 72, 3, (x, y, color) => {
    gray.at(2 * x, 2 * y, 0) + (1 - color) * scene.at(2 * x, 2 * y, 0) / 16
  })

  expect removed([("gray", gray), ("muted", muted)]) == []
}

// A fixed camera's view of a wall and a floor, with a small object in front of the wall.
fn frame(left: Int, paint: [Int; 3]) -> Canvas {
  canvas.draw(128, 72, 3, (x, y, color) => {
    if left <= x < left + 8 and 20 <= y < 27 { return paint[color] }
    if y < 52 { [220, 210, 180][color] } else { [60, 70, 30][color] + x / 4 }
  })
}

test "small frames that show different objects are both kept" {
  expect removed([("blue", frame(40, [70, 70, 150])), ("gray", frame(41, [130, 110, 130]))]) == []
}

// Repeating each pixel leaves a picture's thumbnail as it was.
fn Picture.enlarged(self, times: Int) -> Picture {
  Picture {
    ..self,
    layout: Layout { ..@layout, width: @layout.width * times, height: @layout.height * times },
  }
}

// Neither has been resized, so having few pixels is no excuse for a difference between them.
test "pictures of one size match just when their enlargements do" (seed: u16) {
  var rng = random.new(seed)
  paint = [rng.below(256), rng.below(256), rng.below(256)]
  left = rng.below(100)
  a = frame(left, paint).picture()
  for shift in 0..4 {
    other = [paint[0] + rng.below(121) - 60, paint[1] + rng.below(121) - 60, paint[2]]
    (b, times) = (frame(left + shift, other).picture(), 2 + rng.below(12))
    expect b.passes_second_check(a, :same)
      == b.enlarged(times).passes_second_check(a.enlarged(times), :same)
  }
}

test "a sharp picture on white isn't removed for a blurred copy that's a little darker" {
  scene = canvas.scene(1)
  sharp = scene.repainted((x, y, color) => {
    if 30 <= x < 66 and 20 <= y < 52 { scene.at(x, y, color) } else { 255 }
  })

  blurred = sharp.blurred().toned(level => level - 5)
  expect removed([("sharp", sharp), ("blurred", blurred)]) == ["blurred"]
}

expect by_thumbnails([]).is_empty()

// ---- Differences that are too fine for a thumbnail

type Ground = hills | page | night

// A page's print and a sky's stars are finer than a thumbnail's cells. The seed only places those.
fn Ground.drawn(self, seed: u16, width: Int = 512, height: Int = 384) -> Canvas {
  (marks, hills) = (canvas.noise(seed, width / 4, height / 4, 1), canvas.scene(1))
  canvas.draw(width, height, 1, (x, y, _) => match self {
    :hills => 110 + hills.at(x * 96 / width, y * 72 / height, 0) / 3
    :page => {
      (column, row) = (x / 8, y / 12)
      is_print = 3 <= column < 29 and 2 <= row < 6 and y % 12 < 6
      is_ink = is_print and x % 8 / 2 == marks.at(column, row, 0) % 4
      if x < 8 or y < 8 or is_ink { 30 } else { 225 }
    }
    :night => if x % 4 < 2 and y % 4 < 2 and marks.at(x / 4, y / 4, 0) < 4 {
      225
    } else {
      15 + 48 * y / height
    }
  })
}

// What may have happened to a true copy.
type Edit = unedited | brightened | darkened | grainy | blurred | enlarged | halved

fn Edit.applied(self, drawn: Canvas, seed: u16) -> Canvas {
  var rng = random.new(seed)
  match self {
    :unedited => drawn
    :brightened => drawn.toned(level => level + 20)
    :darkened => drawn.toned(level => level * 2 / 3)
    :grainy => drawn.toned(level => level + rng.below(13) - 6)
    :blurred => drawn.softened(1)
    :enlarged => drawn.resized(drawn.layout.width * 5 / 4, drawn.layout.height * 5 / 4)
    :halved => drawn.halved()
  }
}

test "a copy with fine detail is found, however it was edited" (seed: u16, way: Orientation) {
  set_time_limit(120s)
  (ground, change) = (Ground.all[seed % 3], Edit.all[seed / 3 % 7])
  drawn = ground.drawn(seed)
  expect removed([("a", drawn), ("b", change.applied(drawn, seed).oriented(way))]).size == 1
}

test "pictures with other print or other stars both stay, however one was edited" (
  seed: u16,
  way: Orientation,
) {
  set_time_limit(120s)
  (ground, change) = (Ground.all[1 + seed % 2], Edit.all[seed / 2 % 7])
  other = change.applied(ground.drawn(seed ^ 1), seed).oriented(way)
  expect removed([("a", ground.drawn(seed)), ("b", other)]) == []
}

// The mark is as far from what it covers as it can be: a stripe, a scratch or a speck.
test "a picture and its marked version both stay, wherever the mark is" (
  seed: u16,
  way: Orientation,
) {
  set_time_limit(120s)
  var rng = random.new(seed)
  (drawn, change) = (Ground.all[rng.below(3)].drawn(seed, 256, 768), Edit.all[rng.below(7)])

  // These are the smallest that README.md says are seen, in pixels of the smaller picture.
  (thin, speck) = match change {
    :unedited => (1, 4)
    :halved => (6, 16)
    else => (3, 8)
  }

  (width, height) = [(256, thin), (thin, 60), (speck, speck)][rng.below(3)]
  (left, top) = (rng.below(257 - width), rng.below(769 - height))
  marked = drawn.with_toned_box(left, top, width, height, level => 255 * Int(level < 100))
  (a, b) = if rng.below(2) == 0 { (drawn, marked) } else { (marked, drawn) }
  expect removed([("a", a), ("b", change.applied(b, seed).oriented(way))]) == []
}

// ---- Pictures that reach white or black

// What the palest part of a picture shows. Only the first has nothing to lose.
type Highlight = flat | weave | stripes | haze

// A band across the picture lies between levels 232 and 252, or as near to black. The keeper is
// larger, and has lost all of that.
test "a picture is only listed under a burnt-out or blacked-out copy if it shows no more" (
  seed: u16,
  highlight: Highlight,
  is_dark: Bool,
  way: Orientation,
) {
  set_time_limit(120s)
  var rng = random.new(seed)
  (scene, top, rows, period) =
    (canvas.scene(seed), rng.below(140), 28 + rng.below(24), 1 + rng.below(3))
  drawn = canvas.draw(256, 192, 1, (x, y, _) => {
    if not top <= y < top + rows { return scene.at(x * 3 / 8, y * 3 / 8, 0) }
    232 + match highlight {
      :flat => 10
      :weave => 12 * ((x / period + y / period) % 2)
      :stripes => 20 * (x / period % 2)
      :haze => x * 20 / 255
    }
  })

  burnt = drawn.resized(384, 288).toned(level => level + 25).oriented(way)
  pair = [drawn, burnt].map(each_one => each_one.toned(level => if is_dark {
    255 - level
  } else {
    level
  }))

  listed = removed([("photo", pair[0]), ("burnt", pair[1])])
  expect listed.size == Int(highlight == :flat)
}

type Lift = Int where 1 <= it <= 20

// The subject stays clear of white, so neither picture has lost anything.
test "a copy that's toned toward its white or black backdrop is found, whichever is larger" (
  seed: u16,
  lift: Lift,
  is_dark: Bool,
  way: Orientation,
) {
  set_time_limit(120s)
  var rng = random.new(seed), drawn = canvas.draw(192, 144, 1, (_, _, _) => 255)
  for _ in 0..20 {
    (left, top, size, level) =
      (rng.below(162), rng.below(114), 5 + rng.below(26), 40 + rng.below(180))
    drawn = drawn.with_box(left, top, size, size, level)
  }

  (first, second) = [(1, 1), (1, 2), (2, 1)][rng.below(3)]
  lifted = drawn.toned(level => level + lift).resized(192 * second, 144 * second).oriented(way)
  pair = [drawn.resized(192 * first, 144 * first), lifted].map(each_one => {
    each_one.toned(level => if is_dark { 255 - level } else { level })
  })

  expect removed([("a", pair[0]), ("b", pair[1])]).size == 1
}
