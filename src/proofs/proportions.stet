part of proportions

spec fn lies_within(shape: Shape, narrowest: Int, widest: Int, pixel: Int) -> Bool {
  narrowest <= one * shape.width / shape.height < widest and pixel >= one.ceil_div(shape.height)
}

// Shape `a` is the wider, and its ratio is at least `wider`. That of `b` is at most `narrower`.
proof fn ratios_are_near(a: Shape, b: Shape, wider: Int, narrower: Int, pixel: Int) {
  require a.matches(b), 0 <= narrower < wider, 0 <= pixel <= one
  require wider * a.height <= one * a.width, one * b.width <= narrower * b.height
  require pixel * a.height >= one, pixel * b.height >= one
  claim 49 * one * wider - 50 * one * narrower <= 50 * max(wider, one) * pixel

  (x, y, both) = (a.width * b.height, a.height * b.width, a.height * b.height)
  longest = max(max(a.width, a.height), max(b.width, b.height))
  scales(wider * a.height, one * a.width, b.height)
  scales(one * b.width, narrower * b.height, a.height)
  prove both > 0 and wider * both <= one * x and one * y <= narrower * both
  scales(narrower, wider, both)
  prove y <= x and 49 * x - 50 * y <= 50 * longest

  // Each side is at most a pixel's share of one of these.
  scales(one, pixel * b.height, a.width)
  scales(one, pixel * b.height, a.height)
  scales(one, pixel * a.height, b.width)
  scales(one, pixel * a.height, b.height)
  scales(y, x, pixel)
  prove one * longest <= pixel * x or one * longest <= pixel * both
  if pixel * 50 >= 49 * one {
    scales(49 * one, 50 * pixel, wider)
    scales(wider, max(wider, one), pixel)
  } else if one * longest <= pixel * both {
    prove (49 * wider - 50 * narrower) * both <= 50 * pixel * both
    cancels(49 * wider - 50 * narrower, 50 * pixel, both)
    scales(one, max(wider, one), pixel)
  } else {
    scales(wider * both, one * x, 49 * one - 50 * pixel)
    prove (49 * one - 50 * pixel) * wider * both <= 50 * one * narrower * both
    cancels((49 * one - 50 * pixel) * wider, 50 * one * narrower, both)
    scales(wider, max(wider, one), pixel)
  }
}

proof fn matching_shapes_are_near(a: Shape, b: Shape, wider: Ratio, narrower: Ratio, pixel: Share) {
  spec (a_ratio, b_ratio) = (one * a.width / a.height, one * b.width / b.height)

  require a.matches(b), wider <= max(a_ratio, b_ratio), narrower > min(a_ratio, b_ratio)
  require pixel >= one.ceil_div(a.height), pixel >= one.ceil_div(b.height)

  claim is_near_enough(wider, narrower, pixel)

  scales(one.ceil_div(a.height), pixel, a.height)
  scales(one.ceil_div(b.height), pixel, b.height)
  prove b.matches(a)
  if narrower < wider {
    if a_ratio >= b_ratio {
      scales(wider, a_ratio, a.height)
      scales(b_ratio + 1, narrower, b.height)
      ratios_are_near(a, b, wider, narrower, pixel)
    } else {
      scales(wider, b_ratio, b.height)
      scales(a_ratio + 1, narrower, a.height)
      ratios_are_near(b, a, wider, narrower, pixel)
    }
  }
}

proof fn scales(low: Int, high: Int, times: Int) {
  require low <= high, times >= 0
  claim low * times <= high * times
}

proof fn cancels(low: Int, high: Int, times: Int) {
  require low * times <= high * times, times > 0
  claim low <= high
}
