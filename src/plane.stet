// The lightness of each pixel in a part of a picture.
import cpu/simd512
import ./area { Area, Span }
import ./netpbm { Channels }
import ./orientation { Orientation }
import ./thumbnail

pub data Plane { area: Area, levels: List<u8> }

pub fn Plane.filled(area: Area, level: u8) -> Plane {
  Plane { area, levels: List.filled(area.across.size() * area.down.size(), level) }
}

// Rows and columns are numbered as in the whole picture.
pub inline fn Plane.row(self, y: Int, across: Span) -> edit [u8] {
  @levels[
    (y - @area.down.from) * @area.across.size() + across.from - @area.across.from..
  ][..across.size()]
}

// Takes a byte for each sample.
pub simd fn Plane.set_row(edit self, y: Int, samples: [u8], channels: Channels) {
  simd512.enable()

  edit levels = @row(y, @area.across)
  if channels == 1 { return levels.copy_from(samples) }
  colors = samples[..3 * levels.size]
  for x in 0..levels.size {
    (red, green, blue) = (colors[3 * x], colors[3 * x + 1], colors[3 * x + 2])
    levels[x] = u8((thumbnail.lightness_of(red, green, blue) + 128) >> 8)
  }
}

// Undoes the turn that took `area` to this plane's.
pub simd fn Plane.turned_back(take self, area: Area, way: Orientation) -> Plane {
  var plane = Plane { area, levels: take @levels }
  if way.swaps_sides { plane.levels = transposed(plane.levels, area.down.size()) }
  if way.flips_y { plane.levels.reverse() }
  if way.flips_x != way.flips_y {
    for y in area.down.from..area.down.end { plane.row(y, area.across).reverse() }
  }

  plane
}

fn transposed(levels: [u8], width: Size) -> List<u8> {
  height = levels.size / width
  var turned = List.filled(levels.size, u8(0))
  for x in 0..width {
    edit column = turned[x * height..][..height]
    for y in 0..height { column[y] = levels[y * width + x] }
  }

  turned
}

// The pixel that would show at `at` if there were mirrors at the ends of a span.
fn reflection(at: Int, span: Span) -> Int {
  if span.from <= at < span.end { return at }
  folded = (at - span.from).floor_mod(2 * span.size())
  span.from + min(folded, 2 * span.size() - 1 - folded)
}

// Cuts out an area that overlaps this plane's. Any of it that's beyond an edge is a reflection.
pub fn Plane.cut_out(self, area: Area) -> Plane {
  var plane = Plane.filled(area, 0)
  inside = area.across.within(@area.across)
  (left, right) = (inside.from - area.across.from, inside.end - area.across.from)
  sources = List.filled_by(area.across.size(), x => {
    reflection(area.across.from + x, @area.across) - @area.across.from
  })

  for y in area.down.from..area.down.end {
    from = @row(reflection(y, @area.down), @area.across)
    edit row = plane.row(y, area.across)
    for x in 0..left { row[x] = from[sources[x]] }
    row[left..right].copy_from(from[sources[left]..][..right - left])
    for x in right..row.size { row[x] = from[sources[x]] }
  }

  plane
}

// The darkest and the lightest that each pixel of a shrunk picture could be. Each way of resizing
// mixes the pixels that a new one covers differently, and some just pick one of them.
pub data Range { lowest: Plane, highest: Plane }

// About as many pixels as stay in the processor's cache.
const band_pixels = 1 << 18

// Returns `area` of a picture that's been shrunk from the size of `whole` to that of `shrunk`.
pub fn Range.new<E>(
  area: Area,
  shrunk: Area,
  whole: Area,
  load: fn(Area) -> Plane fails E,
) -> Range {
  if shrunk == whole {
    plane = load(area)
    return Range { lowest: plane, highest: plane }
  }

  across = area.across.resized(shrunk.across, whole.across)
  columns = area.across.pieces(1).map(column => column.resized(shrunk.across, whole.across))
  var range = Range { lowest: Plane.filled(area, 255), highest: Plane.filled(area, 0) }
  var lows = List.filled(across.size(), u8(0)), highs = List.filled(across.size(), u8(0))
  for down in area.down.resized(shrunk.down, whole.down)
      .pieces(band_pixels.ceil_div(across.size())) {
    band = load(Area { across, down })
    for row in down.resized(whole.down, shrunk.down).within(area.down).pieces(1) {
      covered = row.resized(shrunk.down, whole.down).within(down)
      lows.fill(255)
      highs.fill(0)
      for y in covered.from..covered.end { widen(edit lows, edit highs, band.row(y, across)) }

      edit lowest = range.lowest.row(row.from, area.across)
      edit highest = range.highest.row(row.from, area.across)
      for x, column in columns {
        var low = lowest[x], high = highest[x]
        for at in column.from - across.from..column.end - across.from {
          (low, high) = (min(low, lows[at]), max(high, highs[at]))
        }

        (lowest[x], highest[x]) = (low, high)
      }
    }
  }

  range
}

simd fn widen(edit lows: [u8], edit highs: [u8], levels: [u8]) {
  require lows.size == levels.size, highs.size == levels.size

  simd512.enable()

  for x, level in levels {
    (lows[x], highs[x]) = (min(lows[x], level), max(highs[x], level))
  }
}

// One area of a duplicate, and of its keeper at the duplicate's size.
pub data View { mine: Plane, theirs: Range }

pub fn View.cut_out(self, area: Area) -> View {
  theirs = Range { lowest: @theirs.lowest.cut_out(area), highest: @theirs.highest.cut_out(area) }
  View { mine: @mine.cut_out(area), theirs }
}
