import ./canvas

test "it makes a Shrinker's thumbnail" (seed: u16, width: u8, height: u8, is_gray: Bool) {
  drawn = canvas.noise(seed, 1 + Int(width), 1 + height % 100, if is_gray { 1 } else { 3 })
  expect shrink(drawn.layout, drawn.samples) == drawn.thumbnail()
}

test "the largest sums fit" {
  layout = each(
    Layout { width: 2047, height: 1023, channels: 1 },
    Layout { width: 2048, height: 1025, channels: 1 },
  )
  expect shrink(layout, List.filled(layout.width * layout.height, u8(255))).samples
    == [255; sample_count]
}
