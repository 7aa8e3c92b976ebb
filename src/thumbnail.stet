// A picture squeezed into a small square, in which each cell is the average of the area it covers.
part proofs/thumbnail

import cpu/simd512
import ./netpbm { Layout }
import ./orientation { Orientation }
import ./tone

pub const side = 32
pub const cell_count = side * side
pub const sample_count = 3 * cell_count
pub const row_samples = 3 * side

pub type Samples = [u8; sample_count]

// The red, green and blue of each cell, row by row.
pub data Thumbnail { samples: Samples }

// How light a color looks, in 256ths of a sample's step.
pub inline fn lightness_of(red: u8, green: u8, blue: u8) -> u16 {
  77 * u16(red) + 150 * u16(green) + 29 * u16(blue)
}

// That of each cell.
pub type Lightness = [u16; cell_count]

pub simd fn Thumbnail.lightness(self) -> Lightness {
  simd512.enable()

  var cells = [u16(0); cell_count]
  for cell in 0..cell_count {
    (red, green, blue) = (@samples[3 * cell], @samples[3 * cell + 1], @samples[3 * cell + 2])
    cells[cell] = lightness_of(red, green, blue)
  }

  cells
}

// The standard deviation of the cells' lightness, in a sample's steps.
pub simd fn Thumbnail.contrast(self) -> F64 {
  simd512.enable()

  var sum = 0, squares = 0
  for lightness in @lightness() {
    sum += lightness
    squares += u32(lightness) * u32(lightness)
  }

  F64(squares * cell_count - sum * sum).sqrt() / F64(256 * cell_count)
}

// Starts loading it into the cache.
pub inline fn Thumbnail.prefetch(self) {
  for i in 0..sample_count by 64 { @samples.prefetch(i) }
}

pub simd fn Thumbnail.total(self) -> Int { @samples.sum(level => Int(level)) }

// How many of a thumbnail's samples are black, and how many are white.
pub data Clipped { black: u16 = 0, white: u16 = 0 }

pub fn Clipped.total(self) -> Int { Int(@black) + @white }

// Whether an eighth or more of both thumbnails is black, or of both is white.
pub fn Clipped.shares_backdrop_with(self, other: Clipped) -> Bool {
  max(min(@black, other.black), min(@white, other.white)) >= sample_count / 8
}

pub simd fn Thumbnail.clipped(self) -> Clipped {
  Clipped {
    black: u16(@samples.count(level => level <= tone.black)),
    white: u16(@samples.count(level => level >= tone.white)),
  }
}

// Which sample ends up at `i` when a thumbnail is turned that way.
pub spec fn source(way: Orientation, i: Int) -> Int {
  opaque

  claim 0 <= result < sample_count

  if 0 <= i < sample_count { 3 * way.source_of(i / 3, side) + i % 3 } else { 0 }
}

pub simd fn Thumbnail.turn_into(self, edit turned: Samples, way: Orientation) {
  claim every i in 0..sample_count { turned[i] == @samples[source(way, i)] }

  simd512.enable()

  for y in 0..side {
    if way.swaps_sides {
      @copy_column(
        if way.flips_x { side - 1 - y } else { y },
        way.flips_y,
        edit turned.chunk(y, row_samples),
      )
    } else {
      @copy_row(
        if way.flips_y { side - 1 - y } else { y },
        way.flips_x,
        edit turned.chunk(y, row_samples),
      )
    }
  }
}

inline fn Thumbnail.copy_column(self, x: Int, is_reversed: Bool, edit row: [u8]) {
  require 0 <= x < side, row.size == row_samples
  claim every j in 0..row_samples {
    row[j] == @samples[index(x, place(j / 3, is_reversed), j % 3)]
  }

  for cell in 0..side {
    from = 3 * (x + side * if is_reversed { side - 1 - cell } else { cell })
    row[3 * cell..3 * cell + 3].copy_from(@samples[from..from + 3])
  }
}

inline fn Thumbnail.copy_row(self, y: Int, is_reversed: Bool, edit row: [u8]) {
  require 0 <= y < side, row.size == row_samples
  claim every j in 0..row_samples {
    row[j] == @samples[index(place(j / 3, is_reversed), y, j % 3)]
  }

  from = @samples.chunk(y, row_samples)
  if not is_reversed { return row.copy_from(from) }
  for x in 0..side {
    for color in 0..3 { row[3 * x + color] = from[3 * (side - 1 - x) + color] }
  }
}

// A thumbnail as it's kept for the whole run. These are nearly all of the program's memory, so one
// with no color has just a byte for each cell.
pub type Stored = gray(Box<[u8; cell_count]>) | color(Box<Thumbnail>)

pub spec fn Stored.sample(self, i: Int) -> u8 {
  require 0 <= i < sample_count

  match self {
    :color(small) => small.samples[i]
    :gray(levels) => levels.value[i / 3]
  }
}

pub fn Stored.has_color(self) -> Bool {
  :color(small) = self else return false
  samples = small.samples
  any cell in 0..cell_count {
    samples[3 * cell] != samples[3 * cell + 1] or samples[3 * cell] != samples[3 * cell + 2]
  }
}

pub simd fn Stored.new(small: Thumbnail) -> Stored {
  var levels = [u8(0); cell_count], tint: u8 = 0
  for cell in 0..cell_count {
    (red, green, blue) =
      (small.samples[3 * cell], small.samples[3 * cell + 1], small.samples[3 * cell + 2])
    levels[cell] = red
    tint |= (red ^ green) | (red ^ blue)
  }

  if tint == 0 { :gray(Box.of(levels)) } else { :color(Box.of(small)) }
}

pub simd fn Stored.turn_into(self, edit turned: Samples, way: Orientation) {
  claim every i in 0..sample_count { turned[i] == @sample(source(way, i)) }

  simd512.enable()

  match self {
    :color(small) => small.turn_into(edit turned, way)
    :gray(levels) => {
      var samples = [u8(0); sample_count]
      for cell in 0..cell_count {
        invariant every i in 0..3 * cell { samples[i] == levels.value[i / 3] }

        for color in 0..3 { samples[3 * cell + color] = levels.value[cell] }
      }

      Thumbnail { samples }.turn_into(edit turned, way)
    }
  }
}

pub fn Stored.unpacked(self) -> Thumbnail {
  var samples = [u8(0); sample_count]
  @turn_into(edit samples, :same)
  Thumbnail { samples }
}

pub inline fn Stored.prefetch(self) {
  match self {
    :color(small) => small.prefetch()
    :gray(levels) => for i in 0..cell_count by 64 { levels.value.prefetch(i) }
  }
}

// Makes a thumbnail from a picture's rows as they arrive.
//
// Lengths here are in 32nds of a pixel, so a cell is exactly `width` by `height` of them, and a
// pixel on a border is shared out with no rounding. That's why turning a picture only turns its
// thumbnail.
pub type Shrinker {
  layout: Layout,
  depth: Int = 0,      // how far down the picture we've got
  columns: List<u32>,  // the weighted sum of the rows that aren't in `totals` yet
  pending: Int = 0,    // the total weight of those rows
  totals: List<Int>,
}
  claim 0 <= @pending < max_pending
  claim every column in @columns { column <= 255 * @pending }

// This much weight, and one more row's, can't overflow a column.
const max_pending = 1 << 23

pub fn Shrinker.new(layout: Layout) -> Shrinker {
  Shrinker {
    layout,
    columns: List.filled(layout.row_samples(), u32(0)),
    totals: List.filled(cell_count * layout.channels, 0),
  }
}

pub fn Shrinker.add_row(edit self, row: [u8]) {
  require row.size == @layout.row_samples()

  bottom = @depth + side
  while @depth < bottom {
    cell_row = @depth / @layout.height
    border = (cell_row + 1) * @layout.height
    weight = min(bottom, border) - @depth
    add_weighted(edit @columns, row, u8(weight))
    @depth += weight
    @pending += weight
    if @depth == border or @pending >= max_pending {
      add_columns(edit @totals, @columns, @layout, cell_row)
      @columns.fill(0)
      @pending = 0
    }
  }
}

// The sums never wrap. With a plain `+`, each would be tested as it runs.
simd fn add_weighted(edit columns: [u32], row: [u8], weight: u8) {
  require columns.size == row.size
  proved require every column in columns { column + 255 * weight <= u32.max_value() }
  claim every i in 0..row.size { columns[i] == (old columns)[i] + row[i] * weight }

  simd512.enable()

  for i in 0..row.size { columns[i] = columns[i] +% u32(u16(row[i]) * u16(weight)) }
}

fn add_columns(edit totals: [Int], columns: [u32], layout: Layout, cell_row: Int) {
  Layout { width, channels, .. } = layout
  for cell_column in 0..side {
    (left, right) = (cell_column * width, (cell_column + 1) * width)
    (first, last) = (left / side, (right - 1) / side)
    for color in 0..channels {
      var touched = 0
      for x in first..=last { touched += columns[x * channels + color] }
      overhang = (left - first * side) * columns[first * channels + color]
        + ((last + 1) * side - right) * columns[last * channels + color]
      totals[(cell_row * side + cell_column) * channels + color] += touched * side - overhang
    }
  }
}

pub fn Shrinker.finish(self) -> Thumbnail {
  Layout { width, height, channels, .. } = @layout
  if @depth != height * side { panic("the picture's rows weren't all added") }

  area = width * height
  var samples = [u8(0); sample_count]
  for i in 0..sample_count {
    total = @totals[if channels == 1 { i / 3 } else { i }]
    samples[i] = u8((total + area / 2) / area)
  }

  Thumbnail { samples }
}
