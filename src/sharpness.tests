import ./canvas { Canvas }
import ./orientation { Orientation }

fn score_of(picture: Canvas) -> Int {
  var meter = Meter(picture.layout)
  for band in picture.samples.chunks(5 * picture.layout.row_samples()) { meter.add_rows(band) }
  meter.score(picture.thumbnail())
}

test "blurring or burning out lowers the score, and turning leaves it" (
  seed: u16,
  way: Orientation,
) {
  photo = canvas.scene(seed)
  score = score_of(photo)
  expect score_of(photo.blurred()) < score
  expect score_of(photo.toned(level => level * 2)) < score
  expect score_of(photo.oriented(way)) == score
}

type Margin = Int where 0 <= it <= 28
type Shift = Int where -20 <= it <= 20

test "a blurred copy scores lower, whatever the backdrop and however it's been toned" (
  seed: u16,
  margin: Margin,
  shift: Shift,
) {
  (scene, backdrop) = (canvas.scene(seed), each(0, 128, 255))
  sharp = scene.repainted((x, y, color) => {
    is_inside = margin <= x < 96 - margin and margin <= y < 72 - margin
    if is_inside { scene.at(x, y, color) } else { backdrop }
  })

  blurred = sharp.blurred().oriented(:turned_left).blurred().toned(level => level + shift)
  expect score_of(blurred) < score_of(sharp)
}

test "a long row of the largest differences is summed exactly" {
  size = 2 * run_size + 5
  expect squared_differences(List.filled(size, u8(0)), List.filled(size, u8(255)))
    == size * 255 * 255
}

test "a picture scores above its brightened copy" (seed: u16) {
  photo = canvas.scene(seed)
  expect score_of(photo.toned(level => level + 20)) < score_of(photo)
  expect score_of(photo.toned(level => level * 6 / 5)) < score_of(photo)
}
