import ./canvas { Canvas }

fn outline_of(picture: Canvas) -> Outline { Outline(picture.thumbnail()) }

test "a copy's outline agrees" (seed: u16, way: Orientation) {
  photo = canvas.scene(seed)
  duplicate = photo.resized(40, 30).toned(level => level * 3 / 2).oriented(way)
  expect outline_of(duplicate).agrees_with(outline_of(photo), way)
}

fn landscape(seed: u16) -> Canvas {
  texture = canvas.scene(seed)
  texture.repainted((x, y, color) => texture.at(x, y, color) / 2 + if y < 36 { 100 } else { 0 })
}

test "two landscapes with one horizon disagree" {
  expect not outline_of(landscape(1)).agrees_with(outline_of(landscape(2)), :same)
}
