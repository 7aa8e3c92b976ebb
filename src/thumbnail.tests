import ./canvas { Canvas }

type SmallSide = Int where 1 <= it <= 70

// Enlarges the picture 32 times, so that every cell covers whole pixels, and averages those.
fn plain_average(picture: Canvas, cell: Int, color: Int) -> Int {
  Layout { width, height, .. } = picture.layout
  var total = 0
  for y in 0..height {
    for x in 0..width {
      total += picture.at(
        (cell % side * width + x) / side,
        (cell / side * height + y) / side,
        color,
      )
    }
  }

  (total + width * height / 2) / (width * height)
}

test "a cell is the exact average of its area" (
  seed: u16,
  width: SmallSide,
  height: SmallSide,
  is_gray: Bool,
) {
  picture = canvas.noise(seed, width, height, if is_gray { 1 } else { 3 })
  small = picture.thumbnail()
  for cell in [0, seed % cell_count, cell_count - 1] {
    for color in 0..3 {
      expect small.samples[3 * cell + color] == plain_average(picture, cell, color)
    }
  }
}

test "turning a picture only turns its thumbnail" (
  seed: u16,
  width: SmallSide,
  height: SmallSide,
  way: Orientation,
  is_gray: Bool,
) {
  picture = canvas.noise(seed, width, height, if is_gray { 1 } else { 3 })
  var turned = [u8(0); sample_count]
  Stored(picture.thumbnail()).turn_into(edit turned, way)
  expect picture.oriented(way).thumbnail().samples == turned
}
