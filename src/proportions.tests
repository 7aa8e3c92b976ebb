fn shape(width: Int, height: Int) -> Shape { Shape { width, height } }

test "a spread never rules out a shape that matches" (sides: [u8; 4], scale: u16) {
  [width, height, other_width, other_height] = sides
  keeper = shape((1 + Int(width)) * (1 + Int(scale)), (1 + Int(height)) * (1 + Int(scale)))
  spread = Spread([keeper, shape(1 + Int(other_width), 1 + Int(other_height))])
  for down in [1, 2, 3, 36, 1 + Int(other_height)] {
    for across in 1..=400 {
      small = shape(across, down)
      if small.matches(keeper) {
        expect spread.may_match(Spread([small]))
        expect Spread([small]).may_match(Spread([keeper]))
      }
    }
  }
}

test "a spread rules out other proportions" {
  spread = Spread([shape(4000, 3000), shape(97, 72)])
  expect not spread.may_match(Spread([each(shape(120, 80), shape(72, 96), shape(100, 100))]))
}
