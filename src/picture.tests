import ./canvas
import ./plain { Model }

test "a turned, resized and brightened copy matches in just its own orientation" (
  seed: u16,
  way: Orientation,
) {
  photo = canvas.scene(seed)
  keeper = photo.picture()
  duplicate = photo.resized(70, 52).toned(level => level + 30).oriented(way).picture()
  expect Orientation.all.filter(tried => duplicate.passes_second_check(keeper, tried)) == [way]
}

test "a stretched picture isn't a copy" {
  photo = canvas.scene(1)
  expect not photo.resized(96, 66).picture().passes_second_check(photo.picture(), :same)
}

test "a gray picture matches itself saved with three channels, unless that has some color" (
  seed: u16,
  cell: u16,
) {
  gray = canvas.noise(seed, 32, 32, 1).toned(level => level / 2)
  var saved = canvas.draw(32, 32, 3, (x, y, _) => gray.at(x, y, 0))
  expect saved.picture().passes_second_check(gray.picture(), :same)
  saved.samples[cell % 3072] += 1
  expect not saved.picture().passes_second_check(gray.picture(), :same)
  expect not gray.picture().passes_second_check(saved.picture(), :same)
}

test "any picture matches itself" (levels: [u8; 6], width: u8, height: u8) {
  odd = canvas
    .draw(1 + width % 40, 1 + height % 40, 1, (x, y, _) => levels[(x / 3 + y) % 6])
    .picture()
  expect odd.passes_second_check(odd, :same)
}

test "plain, faint and barely marked pictures are nearly blank" {
  expect canvas.draw(1, 1, 3, (_, _, color) => 100 * color).picture().look is :blank(_)
  expect canvas.scene(1).toned(level => level / 20).picture().look is :blank(_)
  expect canvas.draw(64, 64, 1, (x, y, _) => if x < 20 and y < 4 { 0 } else { 255 }).picture().look
    is :blank(_)
}

test "a dim picture isn't blank" {
  expect canvas.scene(1).toned(level => level / 5).picture().look is :detailed(_)
}

test "a picture is measured as the plain rules say" (seed: u16) {
  for drawn in canvas.album(seed, 6) {
    (picture, model) = (drawn.picture(), Model(drawn))
    expect (picture.look is :blank(_)) == model.is_nearly_blank()
    :detailed(detail) = picture.look else continue
    expect drawn.study().small.samples.map(level => Int(level)) == model.small
    expect List.filled_by(256, bit => detail.print[bit / 8] >> (bit % 8) & 1 == 1) == model.bits()
    expect picture.sharpness == model.sharpness()
  }
}
