part of proportions

spec fn lies_within(shape: Shape, narrowest: Int, widest: Int, pixel: Int) -> Bool {
  narrowest <= one * shape.width / shape.height < widest and pixel >= one.ceil_div(shape.height)
}

// Shape `a` is the wider, and its ratio is at least `wider`. That of `b` is at most `narrower`.
proof fn ratios_are_near(a: Shape, b: Shape, wider: Int, narrower: Int, pixel: Int) {
  require a.matches(b), 0 <= narrower < wider, 0 <= pixel <= one
  require wider * a.height <= one * a.width, one * b.width <= narrower * b.height
  require pixel * a.height >= one, pixel * b.height >= one
  claim 49 * one * wider - 50 * one * narrower <= 50 * max(wider, one) * pixel

  (x, y, both) = (a.width * b.height, a.height * b.width, a.height * b.height)
  longest = max(max(a.width, a.height), max(b.width, b.height))
  prove both > 0 and wider * both <= one * x and one * y <= narrower * both
  prove y <= x and 49 * x - 50 * y <= 50 * longest

  // Each side is at most a pixel's share of `x` or of `both`.
  scales(one, pixel * b.height, a.width)
  scales(one, pixel * b.height, a.height)
  scales(one, pixel * a.height, b.width)  // The prover can skip this side, but a reader can't.

  // The hard case is where the longest side is a width, and neither height is just one pixel.
  if pixel * 50 < 49 * one and one * longest > pixel * both {
    cancels((49 * one - 50 * pixel) * wider, 50 * one * narrower, both)
  }
}

proof fn matching_shapes_are_near(a: Shape, b: Shape, wider: Ratio, narrower: Ratio, pixel: Share) {
  spec (a_ratio, b_ratio) = (one * a.width / a.height, one * b.width / b.height)

  require a.matches(b), wider <= max(a_ratio, b_ratio), narrower > min(a_ratio, b_ratio)
  require pixel >= one.ceil_div(a.height), pixel >= one.ceil_div(b.height)

  claim is_near_enough(wider, narrower, pixel)

  if narrower < wider {
    if a_ratio >= b_ratio {
      ratios_are_near(a, b, wider, narrower, pixel)
    } else {
      ratios_are_near(b, a, wider, narrower, pixel)
    }
  }
}

proof fn scales(low: Int, high: Int, times: Int) {
  require low <= high, times >= 0
  claim low * times <= high * times
}

proof fn cancels(low: Int, high: Int, times: Int) {
  require low * times <= high * times, times > 0
  claim low <= high
}
