// Rectangles of pixels, and what becomes of them when a picture is resized or turned.
import ./orientation { Orientation }

// Some pixels in a row or a column.
pub data Span { from: Int, end: Int }

pub fn Span.size(self) -> Int { @end - @from }

pub fn Span.within(self, other: Span) -> Span {
  Span { from: max(@from, other.from), end: min(@end, other.end) }
}

// The pixels that these touch, once a side has been resized. Both sides start at 0.
pub fn Span.resized(self, before: Span, after: Span) -> Span {
  Span { from: @from * after.end / before.end, end: (@end * after.end).ceil_div(before.end) }
}

// The last piece may be shorter.
pub fn Span.pieces(self, size: Int) -> List<Span> {
  List.filled_by(@size().ceil_div(size), n => {
    Span { from: @from + n * size, end: min(@from + (n + 1) * size, @end) }
  })
}

fn Span.flipped(self, side: Span) -> Span { Span { from: side.end - @end, end: side.end - @from } }

pub data Area { across: Span, down: Span }

// All of a picture.
pub fn Area.new(width: Int, height: Int) -> Area {
  Area { across: Span { from: 0, end: width }, down: Span { from: 0, end: height } }
}

// Row by row.
pub fn Area.pieces(self, width: Int, height: Int) -> List<Area> {
  @down.pieces(height).flat_map(down => @across.pieces(width).map(across => Area { across, down }))
}

// Where this part of a picture ends up when the picture is turned.
pub fn Area.turned(self, whole: Area, way: Orientation) -> Area {
  across = if way.flips_x { @across.flipped(whole.across) } else { @across }
  down = if way.flips_y { @down.flipped(whole.down) } else { @down }
  if way.swaps_sides { Area { across: down, down: across } } else { Area { across, down } }
}
