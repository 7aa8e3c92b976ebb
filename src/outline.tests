import random
import ./canvas { Canvas }

fn outline_of(picture: Canvas) -> Outline {
  Outline(fingerprint.areas_of(picture.thumbnail().lightness()))
}

test "a copy's outline agrees" (seed: u16, way: Orientation) {
  photo = canvas.scene(seed)
  duplicate = photo.resized(40, 30).toned(level => level * 3 / 2).oriented(way)
  expect outline_of(duplicate).agrees_with(outline_of(photo).oriented(way))
}

fn landscape(seed: u16) -> Canvas {
  texture = canvas.scene(seed)
  texture.repainted((x, y, color) => texture.at(x, y, color) / 2 + if y < 36 { 100 } else { 0 })
}

test "two landscapes with one horizon disagree" {
  expect not outline_of(landscape(1)).agrees_with(outline_of(landscape(2)))
}

fn any_outline(edit rng: random.Rng, like: Outline, noise: Int) -> Outline {
  var levels = like.levels
  for edit level in levels { level = u8((level + rng.below(noise + 1)) % 256) }
  Outline { levels }
}

test "a probe finds the outlines that agree, and only those unless a step is tall" (seed: u32) {
  var rng = random.new(seed)
  tallest_step = each(20, 127, 255)
  mine = any_outline(edit rng, Outline { levels: [0; 64] }, tallest_step)
  others = List.filled_by(7, _ => any_outline(edit rng, mine, rng.below(tallest_step)))
  found = Gallery(others).may_agree(Probe(mine), [0, 1, 2, 3, 4, 5, 6, nobody])
  expect found < 128
  for i, other in others {
    is_found = (found >> i) & 1 == 1
    expect if tallest_step == 20 {
      is_found == mine.agrees_with(other)
    } else {
      is_found or not mine.agrees_with(other)
    }
  }
}
