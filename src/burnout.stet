// How much of what a duplicate shows its keeper has lost to pure white or black.
import ./area { Area, Span }
import ./plane { Plane, View }
import ./tone

// Pictures are judged in squares of this many pixels a side.
const square_side = 4

// Where the keeper is pure white or black, a duplicate that shows nothing more is flat, to within
// this many levels. Too much is lost if over one in 200 of its pixels are there, and outside the
// fullest band.
const flat_band = 10
const lost_one_in = 200

// Black is judged just as white is. A level is pure if it's within `leeway` of one of them.
table Extreme | level: u8 | leeway: u8 {
  white       | 255       | 255 - tone.white
  black       | 0         | tone.black
}

// An XOR with 255 subtracts from it, and one with 0 changes nothing. Either is one instruction.
inline fn Extreme.distance_to(self, level: u8) -> u8 { level ^ @level }

simd fn Extreme.is_anywhere_in(self, plane: Plane) -> Bool {
  var nearest: u8 = 255
  for level in plane.levels { nearest = min(nearest, @distance_to(level)) }
  nearest <= @leeway
}

// How many of the duplicate's pixels have each level, where the keeper is white and where it's
// black.
pub type Burnout { under_white: [Int; 256] = [0; 256], under_black: [Int; 256] = [0; 256] }

pub fn Burnout.new() -> Burnout { Burnout {} }

// Counts the pixels of `part`. The view goes on for a square around it, or to the picture's edge.
pub fn Burnout.add(edit self, view: View, part: Area) {
  count_hidden(edit @under_white, view.mine, view.theirs.lowest, part, :white)
  count_hidden(edit @under_black, view.mine, view.theirs.highest, part, :black)
}

// The whole squares that are in a span, or next to it.
fn squares_near(span: Span, limits: Span) -> Span {
  near = Span { from: span.from - square_side, end: span.end + square_side }.within(limits)
  Span { ..near, end: near.end - near.size() % square_side }
}

// How many pure pixels each square has, row by row.
simd fn pure_counts(plane: Plane, area: Area, extreme: Extreme) -> List<u8> {
  var squares = List<u8>(), columns = List.filled(area.across.size(), u8(0))
  for top in area.down.from..area.down.end by square_side {
    columns.fill(0)
    for y in top..top + square_side {
      row = plane.row(y, area.across)[..columns.size]
      for x in 0..columns.size {
        columns[x] = columns[x] + u8(Int(extreme.distance_to(row[x]) <= extreme.leeway))
      }
    }

    for x in 0..columns.size by square_side {
      squares.push(columns[x] + columns[x + 1] + columns[x + 2] + columns[x + 3])
    }
  }

  squares
}

// Adds my levels to `counts`, wherever theirs are pure.
fn count_hidden(edit counts: [Int; 256], mine: Plane, theirs: Plane, part: Area, extreme: Extreme) {
  if not extreme.is_anywhere_in(theirs) { return }
  area = Area {
    across: squares_near(part.across, mine.area.across),
    down: squares_near(part.down, mine.area.down),
  }

  (my_pure, their_pure) = (pure_counts(mine, area, extreme), pure_counts(theirs, area, extreme))
  (width, full) = (area.across.size() / square_side, square_side * square_side)

  // A blur spreads what's beside a pure area into it, so the squares on its rim don't count.
  for row in 1..area.down.size() / square_side - 1 {
    for column in 1..width - 1 {
      at = row * width + column
      if not [at, at - width, at + width].all(i => their_pure[i - 1..i + 2].all(n => n == full)) {
        continue
      }

      // Grain on white or black leaves some of each square pure.
      if my_pure[at] > 0 {
        counts[extreme.level] += full
        continue
      }

      (left, top) = (area.across.from + column * square_side, area.down.from + row * square_side)
      for y in top..top + square_side {
        for level in mine.row(y, Span { from: left, end: left + square_side }) {
          counts[level] += 1
        }
      }
    }
  }
}

fn outside_band(counts: [Int; 256]) -> Int {
  var band = counts[..flat_band].sum(), most = band
  for level in flat_band..256 {
    band += counts[level] - counts[level - flat_band]
    most = max(most, band)
  }

  counts.sum() - most
}

pub fn Burnout.is_too_much(self, pixel_count: Int) -> Bool {
  outside_band(@under_white) + outside_band(@under_black) > pixel_count / lost_one_in
}
