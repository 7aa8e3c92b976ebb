// Whether two pictures match, by all three checks together.
import random
import ./canvas { Canvas }
import ./closeup
import ./groups { photo, rank, removals }
import ./netpbm { Layout }
import ./orientation { Orientation }
import ./picture { Picture }

// The names of the pictures that the user is told to remove.
fn removed(drawn: [(Str, Canvas)]) -> List<Text> {
  var photos = drawn.map(((name, each_one)) => photo(name, each_one))
  rank(edit photos)
  canvases = photos.map(
    ranked => drawn[
      drawn.find_where(((name, _)) => name == ranked.name) else panic("it was drawn")
    ].1
  )
  found = removals(photos, (at, entry, edit telltales) => {
    closeup.agree(
      photos[at].picture,
      photos[entry.position].picture,
      entry.way,
      edit telltales,
      area => canvases[at].plane(area),
      area => canvases[entry.position].plane(area),
    )
  })

  found.map(removal => photos[removal.duplicate].name)
}

// ---- Different pictures that have much in common

// A page of small print, with the scanner's dark bed showing below it.
fn scanned_page(seed: u16) -> Canvas {
  var rng = random.new(seed)
  canvas.draw(400, 560, 1, (x, y, _) => {
    is_ink = 40 <= x < 360 and 40 <= y < 400 and y % 8 < 5 and rng.below(4) == 0
    if y >= 440 or is_ink { 20 } else { 245 }
  })
}

test "different pages that were scanned on a dark bed are all kept" {
  expect removed([("1", scanned_page(1)), ("2", scanned_page(2)), ("3", scanned_page(3))]) == []
}

test "a slide isn't removed for a larger one that lacks its figure" {
  empty = canvas.draw(320, 240, 1, (_, y, _) => if y < 60 { 30 } else { 230 })
  figure = empty.with_box(96, 120, 96, 60, 120)
  expect removed([("empty", empty), ("figure", figure.resized(256, 192))]) == []
}

type Subject = nothing | pattern | other_pattern | figure
type Paper = Int where 70 <= it <= 240
type Ink = Int where 24 <= it <= 60

// The subject fills a quarter of the picture, and is never as dark as the band across the top.
fn Subject.drawn(self, seed: u16, paper: Paper, ink: Ink, size: Int) -> Canvas {
  marks = canvas.noise(seed ^ u16(Int(self)), 32, 32, 1)
  cells = marks.repainted((x, y, _) => {
    if y < 10 { return 10 }
    if not (8 <= x < 24 and 14 <= y < 30) { return paper }
    match self {
      :nothing => paper
      :pattern | :other_pattern => paper - ink * marks.at(x, y, 0) / 255
      :figure => paper - ink
    }
  })

  cells.resized(size, size)
}

test "pictures of different subjects are both kept, whatever they have in common" (
  seed: u16,
  first: Subject,
  second: Subject,
  paper: Paper,
  ink: Ink,
  is_smaller: Bool,
  way: Orientation,
) {
  set_time_limit(120s)
  a = first.drawn(seed, paper, ink, 384)
  b = second.drawn(seed, paper, ink, if is_smaller { 320 } else { 384 }).oriented(way)
  expect removed([("a", a), ("b", b)]).size == Int(first == second)
}

test "a picture with muted colors isn't removed for its black-and-white version" {
  scene = canvas.scene(1).resized(192, 144)
  gray = canvas.draw(192, 144, 1, (x, y, _) => 2 * scene.at(x, y, 1) - 100)
  muted = canvas.draw(96, 72, 3, (x, y, color) => {
    gray.at(2 * x, 2 * y, 0) + (1 - color) * scene.at(2 * x, 2 * y, 0) / 16
  })

  expect removed([("gray", gray), ("muted", muted)]) == []
}

// A fixed camera's view of a wall and a floor, with a small object in front of the wall.
fn frame(left: Int, paint: [Int; 3]) -> Canvas {
  canvas.draw(128, 72, 3, (x, y, color) => {
    if left <= x < left + 8 and 20 <= y < 27 { return paint[color] }
    if y < 52 { [220, 210, 180][color] } else { [60, 70, 30][color] + x / 4 }
  })
}

test "small frames that show different objects are both kept" {
  expect removed([("blue", frame(40, [70, 70, 150])), ("gray", frame(41, [130, 110, 130]))]) == []
}

// Repeating each pixel leaves a picture's thumbnail as it was.
fn Picture.enlarged(self, times: Int) -> Picture {
  Picture {
    ..self,
    layout: Layout { ..@layout, width: @layout.width * times, height: @layout.height * times },
  }
}

// Neither has been resized, so having few pixels is no excuse for a difference between them.
test "pictures of one size match just when their enlargements do" (seed: u16) {
  var rng = random.new(seed)
  paint = [rng.below(256), rng.below(256), rng.below(256)]
  left = rng.below(100)
  a = frame(left, paint).picture()
  for shift in 0..4 {
    other = [paint[0] + rng.below(121) - 60, paint[1] + rng.below(121) - 60, paint[2]]
    (b, times) = (frame(left + shift, other).picture(), 2 + rng.below(12))
    expect b.passes_second_check(a, :same)
      == b.enlarged(times).passes_second_check(a.enlarged(times), :same)
  }
}

// ---- Differences that are too fine for a thumbnail

type Ground = hills | page | night

// A page's print and a sky's stars are finer than a thumbnail's cells. The seed only places those.
fn Ground.drawn(self, seed: u16, width: Int = 512, height: Int = 384) -> Canvas {
  (marks, hills) = (canvas.noise(seed, width / 4, height / 4, 1), canvas.scene(1))
  canvas.draw(width, height, 1, (x, y, _) => match self {
    :hills => 110 + hills.at(x * 96 / width, y * 72 / height, 0) / 3
    :page => {
      (column, row) = (x / 8, y / 12)
      is_print = 3 <= column < 29 and 2 <= row < 6 and y % 12 < 6
      is_ink = is_print and x % 8 / 2 == marks.at(column, row, 0) % 4
      if x < 8 or y < 8 or is_ink { 30 } else { 225 }
    }
    :night => if x % 4 < 2 and y % 4 < 2 and marks.at(x / 4, y / 4, 0) < 4 {
      225
    } else {
      15 + 48 * y / height
    }
  })
}

// What may have happened to a true copy.
type Edit = unedited | brightened | darkened | grainy | blurred | enlarged | halved

fn Edit.applied(self, drawn: Canvas, seed: u16) -> Canvas {
  var rng = random.new(seed)
  match self {
    :unedited => drawn
    :brightened => drawn.toned(level => level + 20)
    :darkened => drawn.toned(level => level * 2 / 3)
    :grainy => drawn.toned(level => level + rng.below(13) - 6)
    :blurred => drawn.softened(1)
    :enlarged => drawn.resized(drawn.layout.width * 5 / 4, drawn.layout.height * 5 / 4)
    :halved => drawn.halved()
  }
}

test "a copy with fine detail is found, however it was edited" (seed: u16, way: Orientation) {
  set_time_limit(120s)
  (ground, change) = (Ground.all[seed % 3], Edit.all[seed / 3 % 7])
  drawn = ground.drawn(seed)
  expect removed([("a", drawn), ("b", change.applied(drawn, seed).oriented(way))]).size == 1
}

test "pictures with other print or other stars both stay, however one was edited" (
  seed: u16,
  way: Orientation,
) {
  set_time_limit(120s)
  (ground, change) = (Ground.all[1 + seed % 2], Edit.all[seed / 2 % 7])
  other = change.applied(ground.drawn(seed ^ 1), seed).oriented(way)
  expect removed([("a", ground.drawn(seed)), ("b", other)]) == []
}

// The mark is as far from what it covers as it can be: a stripe, a scratch or a speck.
test "a picture and its marked version both stay, wherever the mark is" (
  seed: u16,
  way: Orientation,
) {
  set_time_limit(120s)
  var rng = random.new(seed)
  (drawn, change) = (Ground.all[rng.below(3)].drawn(seed, 256, 768), Edit.all[rng.below(7)])

  // These are the smallest that README.md says are seen, in pixels of the smaller picture.
  (thin, speck) = match change {
    :unedited => (1, 4)
    :halved => (6, 16)
    else => (3, 8)
  }

  (width, height) = [(256, thin), (thin, 60), (speck, speck)][rng.below(3)]
  (left, top) = (rng.below(257 - width), rng.below(769 - height))
  marked = drawn.with_toned_box(left, top, width, height, level => 255 * Int(level < 100))
  (a, b) = if rng.below(2) == 0 { (drawn, marked) } else { (marked, drawn) }
  expect removed([("a", a), ("b", change.applied(b, seed).oriented(way))]) == []
}

// ---- Pictures that reach white or black

test "a night picture isn't removed for a larger copy that's burnt out" {
  scene = canvas.scene(1)
  night = scene.repainted((x, y, color) => if y < 40 { 0 } else { scene.at(x, y, color) + 40 })
  burnt = night.resized(192, 144).toned(level => level + 130)
  expect removed([("night", night), ("burnt", burnt)]).is_empty()
}

type Backdrop = black | white | black_and_white
type Rows = Int where 0 <= it <= 40
type Loss = Int where 60 <= it <= 110

// The subject runs from 30 to 225, and the edit turns `loss` of those levels to white or to black.
test "no picture is removed for an edit that has wiped out part of it" (
  backdrop: Backdrop,
  rows: Rows,
  loss: Loss,
  is_brightened: Bool,
  is_enlarged: Bool,
  way: Orientation,
) {
  intact = canvas.draw(64, 64, 1, (x, y, _) => {
    is_white = backdrop == :white or (backdrop == :black_and_white and x < 16)
    if y < rows { 255 * Int(is_white) } else { 30 + 195 * x / 63 }
  })

  shift = if is_brightened { 30 + loss } else { -30 - loss }
  size = if is_enlarged { 128 } else { 64 }
  edited = intact.resized(size, size).toned(level => level + shift).oriented(way)
  expect not removed([("intact", intact), ("edited", edited)]).has("intact")
}

// What the palest part of a picture shows. Only the first has nothing to lose.
type Highlight = flat | weave | stripes | haze

// A band across the picture lies between levels 232 and 252, or as near to black. The keeper is
// larger, and has lost all of that.
test "a picture is only listed under a burnt-out or blacked-out copy if it shows no more" (
  seed: u16,
  highlight: Highlight,
  is_dark: Bool,
  way: Orientation,
) {
  set_time_limit(120s)
  var rng = random.new(seed)
  (scene, top, rows, period) =
    (canvas.scene(seed), rng.below(140), 28 + rng.below(24), 1 + rng.below(3))
  drawn = canvas.draw(256, 192, 1, (x, y, _) => {
    if not top <= y < top + rows { return scene.at(x * 3 / 8, y * 3 / 8, 0) }
    232 + match highlight {
      :flat => 10
      :weave => 12 * ((x / period + y / period) % 2)
      :stripes => 20 * (x / period % 2)
      :haze => x * 20 / 255
    }
  })

  burnt = drawn.resized(384, 288).toned(level => level + 25).oriented(way)
  pair = [drawn, burnt].map(each_one => each_one.toned(level => if is_dark {
    255 - level
  } else {
    level
  }))

  listed = removed([("photo", pair[0]), ("burnt", pair[1])])
  expect listed.size == Int(highlight == :flat)
}

type Lift = Int where 1 <= it <= 20

// The subject stays clear of white, so neither picture has lost anything.
test "a copy that's toned toward its white or black backdrop is found, whichever is larger" (
  seed: u16,
  lift: Lift,
  is_dark: Bool,
  way: Orientation,
) {
  set_time_limit(120s)
  var rng = random.new(seed), drawn = canvas.draw(192, 144, 1, (_, _, _) => 255)
  for _ in 0..20 {
    (left, top, size, level) =
      (rng.below(162), rng.below(114), 5 + rng.below(26), 40 + rng.below(180))
    drawn = drawn.with_box(left, top, size, size, level)
  }

  (first, second) = [(1, 1), (1, 2), (2, 1)][rng.below(3)]
  lifted = drawn.toned(level => level + lift).resized(192 * second, 144 * second).oriented(way)
  pair = [drawn.resized(192 * first, 144 * first), lifted].map(each_one => {
    each_one.toned(level => if is_dark { 255 - level } else { level })
  })

  expect removed([("a", pair[0]), ("b", pair[1])]).size == 1
}

test "a sharp picture on white isn't removed for a blurred copy that's a little darker" {
  scene = canvas.scene(1)
  sharp = scene.repainted((x, y, color) => {
    if 30 <= x < 66 and 20 <= y < 52 { scene.at(x, y, color) } else { 255 }
  })

  blurred = sharp.blurred().toned(level => level - 5)
  expect removed([("sharp", sharp), ("blurred", blurred)]) == ["blurred"]
}
