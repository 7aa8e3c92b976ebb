import ./canvas { Canvas }

fn comes_from(duplicate: Canvas, keeper: Canvas) -> Bool {
  thumbnails_agree(duplicate.picture(), keeper.picture(), :same)
}

fn are_unrelated(a: Canvas, b: Canvas) -> Bool { not comes_from(a, b) and not comes_from(b, a) }

test "resized and brightened copies pass" (seed: u16) {
  photo = canvas.scene(seed)
  expect comes_from(photo.resized(50, 37), photo)
  expect comes_from(photo.toned(level => level + 70), photo)
  expect comes_from(photo.resized(64, 48).toned(level => level * 3 / 2), photo)
  expect comes_from(photo.toned(level => (255 * level).isqrt()), photo)
  expect comes_from(photo, photo.toned(level => level + 40))
}

test "another picture doesn't pass" (seed: u16) {
  expect are_unrelated(canvas.scene(seed), canvas.scene(seed ^ 1))
}

test "the same view with something small added is another picture" {
  photo = canvas.scene(each(1, 2, 3))
  visited = photo.with_box(30, 30, 6, 6, 240)
  expect are_unrelated(photo, visited)
}

test "other colors make another picture" {
  photo = canvas.scene(1)
  expect are_unrelated(photo, photo.repainted((x, y, _) => photo.at(x, y, 1)))
  expect are_unrelated(photo, photo.repainted((x, y, color) => photo.at(x, y, 2 - color)))
}

test "a picture isn't a copy of its washed-out version" {
  photo = canvas.scene(1)
  washed_out = photo.toned(level => level + 125)
  expect comes_from(washed_out, photo) and not comes_from(photo, washed_out)
}

test "a strong change of gamma passes in both directions" {
  photo = canvas.noise(1, 4, 4, 1).resized(64, 64).toned(level => 3 + level * level / 270)
  lifted = photo.toned(level => (240 * level).isqrt())
  expect comes_from(lifted, photo) and comes_from(photo, lifted)
}
