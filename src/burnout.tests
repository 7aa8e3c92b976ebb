import ./canvas { Canvas }
import ./plane { Range }

const white = canvas.draw(200, 200, 1, (_, _, _) => 255)

fn is_burnt(mine: Canvas, theirs: Canvas, part_side: Int = 200) -> Bool {
  whole = mine.whole()
  view = View {
    mine: mine.plane(whole),
    theirs: Range(whole, whole, whole, area => theirs.plane(area)),
  }

  var burnout = Burnout()
  for part in whole.pieces(part_side, part_side) { burnout.add(view, part) }
  burnout.is_too_much(200 * 200)
}

// The first `count` pixels of a box are this many levels darker than the rest.
fn marked(count: Int, levels: Int) -> Canvas {
  white.repainted((x, y, _) => {
    240 - levels * Int(90 <= x < 110 and 90 <= y and 20 * (y - 90) + x - 90 < count)
  })
}

test "over one pixel in 200 has to be 10 levels out, however the picture is cut up" {
  side = each(32, 100, 200)
  expect is_burnt(marked(201, 10), white, side)
  expect not is_burnt(marked(200, 10), white, side)
  expect not is_burnt(marked(1000, 9), white, side)
}

test "only what the keeper has as pure white or black is lost" {
  (level, is_lost) = each((252, false), (253, true), (3, false), (2, true))
  expect is_burnt(marked(1000, 20), white.toned(_ => level)) == is_lost
}

test "grain on white, and the blurred rim of something on it, aren't detail" (seed: u16) {
  expect not is_burnt(canvas.noise(seed, 200, 200, 1).toned(level => 235 + level * 40 / 255), white)
  lined = white.repainted((x, _, _) => if x % 40 < 3 { 0 } else { 255 })
  expect not is_burnt(lined.blurred().blurred().blurred().toned(level => level - 10), lined)
}
