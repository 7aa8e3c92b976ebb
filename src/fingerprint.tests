import ./canvas { Canvas }

fn print_of(drawn: Canvas) -> Fingerprint { of(areas_of(drawn.thumbnail().lightness())) }

test "the light areas' bits are set" {
  picture = canvas.draw(48, 20, 1, (x, y, _) => if x < 12 and y < 10 { 200 } else { 30 })
  expect print_of(picture)[..]
    == List.filled_by(32, i => u8(if i < 16 and i % 2 == 0 { 15 } else { 0 }))
}

test "each orientation's fingerprint is that of the turned picture" (seed: u16, way: Orientation) {
  picture = canvas.noise(seed, 37, 22, 3)
  expect print_of(picture.oriented(way)) == all_ways(print_of(picture))[Int(way)]
}

test "adding light everywhere changes no bit" (seed: u16) {
  noise = canvas.noise(seed, 40, 30, 3)
  dark = canvas.draw(40, 30, 3, (x, y, color) => noise.at(x, y, color) / 2)
  light = canvas.draw(40, 30, 3, (x, y, color) => dark.at(x, y, color) + 100)
  expect print_of(light) == print_of(dark)
}

test "grain in a flat background changes no bit" (seed: u16) {
  grain = canvas.noise(seed, 32, 32, 1)
  clean = canvas.draw(32, 32, 1, (x, y, _) => if x < 12 and y < 12 { 20 } else { 220 })
  grainy = canvas.draw(32, 32, 1, (x, y, _) => clean.at(x, y, 0) + grain.at(x, y, 0) % 5)
  expect print_of(grainy) == print_of(clean)
}

test "a gray background stays on one side as the highlights change" {
  prints = [200, 250].map(highlight => {
    picture =
      canvas.draw(32, 32, 1, (x, _, _) => if x < 4 { 20 } else if x < 8 { highlight } else { 120 })
    print_of(picture)
  })

  expect prints[0] == prints[1]
}

expect majority([[0b011; 32], [0b110; 32], [0b1010; 32]]) == [0b010; 32]
