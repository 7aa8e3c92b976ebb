// Whether two pictures have the same shape.
import ./netpbm { Layout, Side }
import ./orientation { Orientation }

pub data Shape { width: Side, height: Side }

pub fn Shape.new(layout: Layout, way: Orientation = :same) -> Shape {
  Layout { width, height, .. } = layout
  if way.swaps_sides { Shape { width: height, height: width } } else { Shape { width, height } }
}

// Allows 2%, and the rounding of each side to a whole pixel.
pub fn Shape.matches(self, other: Shape) -> Bool {
  (a, b) = (@width * other.height, @height * other.width)
  (a - b).abs() <= max(a, b) / 50 + max(max(@width, @height), max(other.width, other.height))
}

pub fn Shape.ratio(self) -> F64 { F64(@width) / F64(@height) }

// What's known of many shapes at once.
pub type Spread { narrowest: F64, widest: F64, least_height: Side }

pub fn Spread.new(shapes: [Shape]) -> Spread {
  require not shapes.is_empty()

  var narrowest = shapes[0].ratio(), widest = narrowest, least_height = shapes[0].height
  for shape in shapes {
    (narrowest, widest) = (min(narrowest, shape.ratio()), max(widest, shape.ratio()))
    least_height = min(least_height, shape.height)
  }

  Spread { narrowest, widest, least_height }
}

// False only if none of the shapes matches this one. It's the rule of `matches`, divided by both
// heights, with a little to spare for rounding.
pub fn Spread.may_match(self, shape: Shape) -> Bool {
  ratio = shape.ratio()
  nearest = min(max(ratio, @narrowest), @widest)
  wider = max(ratio, nearest)
  (ratio - nearest).abs()
    <= 0.0201 * wider + max(wider, 1.0) / F64(min(shape.height, @least_height))
}
