// Whether two pictures have the same shape.
part proofs/proportions

import ./netpbm { Layout, Side }
import ./orientation { Orientation }

pub data Shape { width: Side, height: Side }

pub fn Shape.new(layout: Layout, way: Orientation = :same) -> Shape {
  Layout { width, height, .. } = layout
  if way.swaps_sides { Shape { width: height, height: width } } else { Shape { width, height } }
}

// Allows 2%, and the rounding of each side to a whole pixel.
pub fn Shape.matches(self, other: Shape) -> Bool {
  (a, b) = (@width * other.height, @height * other.width)
  (a - b).abs() <= max(a, b) / 50 + max(max(@width, @height), max(other.width, other.height))
}

pub fn Shape.ratio(self) -> F64 { F64(@width) / F64(@height) }

// Ratios and shares are in fixed point here, so that their rounding can be reasoned about.
const one = 1 << 15
type Ratio = Int where 0 <= it <= one << 31
type Share = Int where 0 <= it <= one

// What's known of many shapes at once. `pixel` is the largest share of a height that one pixel is.
pub type Spread {
  pub readonly shapes: ProofOnly<List<Shape>>,
  narrowest: Ratio,
  widest: Ratio,
  pixel: Share,
}
  claim every shape in @shapes { lies_within(shape, @narrowest, @widest, @pixel) }

pub fn Spread.new(shapes: [Shape]) -> Spread {
  claim result.shapes == shapes

  var narrowest: Ratio = one << 31, widest: Ratio = 0, pixel: Share = 0
  for shape in shapes {
    ratio = one * shape.width / shape.height
    (narrowest, widest) = (min(narrowest, ratio), max(widest, ratio + 1))
    pixel = max(pixel, one.ceil_div(shape.height))
  }

  Spread { shapes: proof_only(shapes), narrowest, widest, pixel }
}

pub spec fn Spread.has_match_in(self, other: Spread) -> Bool {
  any mine in @shapes {
    any theirs in other.shapes { mine.matches(theirs) }
  }
}

// The rule of `matches`, divided by both heights, with a little to spare for rounding.
pub inline fn Spread.may_match(self, other: Spread) -> Bool {
  // No pair of shapes that match is lost.
  claim result or not @has_match_in(other)

  (wider, narrower) = (max(@narrowest, other.narrowest), min(@widest, other.widest))
  pixel = max(@pixel, other.pixel)
  prove every mine in @shapes {
    every theirs in other.shapes {
      if mine.matches(theirs) { is_near_enough(wider, narrower, pixel) }
    }
  } by {
    matching_shapes_are_near(mine, theirs, wider, narrower, pixel)
  }

  is_near_enough(wider, narrower, pixel)
}

inline fn is_near_enough(wider: Ratio, narrower: Ratio, pixel: Share) -> Bool {
  wider - narrower <= wider / 50 + max(wider, one) * pixel / one + 1
}
