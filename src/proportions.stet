// Whether two pictures have the same shape.
import ./netpbm { Layout, Side }
import ./orientation { Orientation }

pub data Shape { width: Side, height: Side }

pub fn Shape.new(layout: Layout, way: Orientation = :same) -> Shape {
  Layout { width, height, .. } = layout
  if way.swaps_sides { Shape { width: height, height: width } } else { Shape { width, height } }
}

// Allows 2%, and the rounding of each side to a whole pixel.
pub fn Shape.matches(self, other: Shape) -> Bool {
  (a, b) = (@width * other.height, @height * other.width)
  (a - b).abs() <= max(a, b) / 50 + max(max(@width, @height), max(other.width, other.height))
}

pub fn Shape.ratio(self) -> F64 { F64(@width) / F64(@height) }

// What's known of many shapes at once. `pixel` is the largest share of a height that one pixel is.
pub type Spread { narrowest: F32, widest: F32, pixel: F32 }

pub fn Spread.new(shapes: [Shape]) -> Spread {
  var narrowest = F32.infinity(), widest = F32(0), pixel = F32(0)
  for shape in shapes {
    (narrowest, widest) = (min(narrowest, F32(shape.ratio())), max(widest, F32(shape.ratio())))
    pixel = max(pixel, 1.0 / F32(shape.height))
  }

  Spread { narrowest, widest, pixel }
}

// False only if no shape of one spread matches a shape of the other. It's the rule of `matches`,
// divided by both heights, with a little to spare for rounding.
pub inline fn Spread.may_match(self, other: Spread) -> Bool {
  (wider, narrower) = (max(@narrowest, other.narrowest), min(@widest, other.widest))
  wider - narrower <= 0.0201 * wider + max(wider, 1.0) * max(@pixel, other.pixel)
}
