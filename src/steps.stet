// Whether two pictures differ starkly in a block of cells, which are a pixel or two wide.
//
// It compares the steps in lightness from each cell to the next. No change of brightness makes a
// step or turns one round. So a tall step that only one picture has is a stark difference, unless
// it's grain, or one picture is softer there and the difference goes away once both are blurred.
import cpu/simd512
import ./area { Area }
import ./exposure { Exposure, Exposures }
import ./plane { Plane, View }

// These are in cells. The margin is all that has a say in a block, and `reach` is how far outside
// it an edge may be and still get blurred into it.
pub const block_cells = 16
pub const margin = 12
const reach = 6

// These are in levels of a step that the other picture doesn't explain. Grain raises the second
// limit, as far as the third.
const faint: F32 = 24.0
const stark: F32 = 32.0
const stark_in_grain: F32 = 96.0

// Grain is spread all over, and a mark isn't. So grain only gets the blame for a tall step if this
// share of the block's steps have changed too, each by more than its height over `grain_peak`. In
// ordinary, bell-shaped grain, three steps in four change by over a third of the standard
// deviation. So that excuses a step of up to about eight deviations, which grain alone never
// reaches.
const grainy_share: F32 = 0.75
const grain_peak: F32 = 24.0

// The limit in grain is found by trying heights that are this many levels apart.
const grain_notch: F32 = 16.0

// A change of gamma or a blur may make a step this many times taller or lower.
const max_stretch: F32 = 3.0

// A slight blur may move this share of an edge's height into the next step. A shrunk keeper's
// ranges already cover part of that.
fn drift(is_resized: Bool) -> F32 {
  if is_resized { 0.25 } else { 0.33 }
}

// Even in the last layer, a heavy blur may leave this share unexplained, up to this many levels.
const heavy_drift: F32 = 1.5
const heavy_blur: F32 = 32.0

// One picture is softer if the other's steps have this many times the sum of squares.
const softer: F32 = 1.25

// These are faster than `min` and `max`, which look out for NaN.
inline fn lesser(a: F32, b: F32) -> F32 {
  if a < b { a } else { b }
}

inline fn greater(a: F32, b: F32) -> F32 {
  if a > b { a } else { b }
}

inline fn greatest(values: [F32]) -> F32 {
  var most = values[0]
  for value in values { most = greater(most, value) }
  most
}

// A shortcut. If the pictures' pixels are all about equally far apart, then so are any cells, and
// every block's difference is faint.
pub simd fn are_all_faint(view: View, area: Area, exposures: Exposures) -> Bool {
  simd512.enable()

  width = area.across.size()
  var above = List.filled(width, -F32.infinity()), below = List.filled(width, -F32.infinity())
  for y in area.down.from..area.down.end {
    mine = view.mine.row(y, area.across)[..width]
    lowest = view.theirs.lowest.row(y, area.across)[..width]
    highest = view.theirs.highest.row(y, area.across)[..width]
    for x in 0..width {
      level = exposures.mine.apply(mine[x])
      above[x] = greater(above[x], level - exposures.theirs.apply(highest[x]))
      below[x] = greater(below[x], exposures.theirs.apply(lowest[x]) - level)
    }
  }

  // The spare level covers rounding.
  greatest(above) + greatest(below) <= faint - 1.0
}

// The mean level of each cell, row by row.
simd fn cells_of(plane: Plane, exposure: Exposure, cell_side: Int) -> List<F32> {
  require cell_side == 1 or cell_side == 2

  simd512.enable()

  if cell_side == 1 { return plane.levels.map(level => exposure.apply(level)) }
  width = plane.area.across.size() / 2
  var cells = List.filled(plane.levels.size / 4, F32(0))
  for y in 0..plane.area.down.size() / 2 {
    top = plane.levels[4 * y * width..][..2 * width]
    bottom = plane.levels[(4 * y + 2) * width..][..2 * width]
    edit row = cells[y * width..][..width]
    for x in 0..width {
      left = exposure.apply(top[2 * x]) + exposure.apply(bottom[2 * x])
      right = exposure.apply(top[2 * x + 1]) + exposure.apply(bottom[2 * x + 1])
      row[x] = 0.25 * (left + right)
    }
  }

  cells
}

// Mixes each cell with the two that are `gap` places from it. What that does to the cells at the
// edges doesn't matter, since it stays in the outer part of the margin.
simd fn mixed(cells: [F32], gap: Size) -> List<F32> {
  require 2 * gap <= cells.size

  simd512.enable()

  size = cells.size - 2 * gap
  (before, here, after) = (cells[..size], cells[gap..][..size], cells[2 * gap..][..size])
  var all = List.filled(cells.size, F32(0))
  edit inner = all[gap..][..size]
  for i in 0..size { inner[i] = 0.25 * (before[i] + after[i]) + 0.5 * here[i] }
  all
}

// The cells of both pictures, blurred to suit steps that are `gap` cells long.
type Layer { width: Size, gap: Size, mine: List<F32>, lowest: List<F32>, highest: List<F32> }

fn Layer.blurred(self, cells: [F32]) -> List<F32> { mixed(mixed(cells, @gap), @gap * @width) }

fn Layer.coarser(self) -> Layer {
  Layer {
    width: @width,
    gap: 2 * @gap,
    mine: @blurred(@mine),
    lowest: @blurred(@lowest),
    highest: @blurred(@highest),
  }
}

// One step in both pictures. The keeper's has a range, since it may have been shrunk.
data Step { mine: F32, lowest: F32, highest: F32 }

inline fn Step.nearest(self) -> F32 { lesser(greater(@mine, @lowest), @highest) }

inline fn Step.unexplained(self) -> F32 {
  (mine, theirs) = (@mine.abs(), @nearest().abs())
  stretch = if @mine * @nearest() > 0.0 { max_stretch } else { -1.0 }
  greater(mine, theirs) - stretch * lesser(mine, theirs)
}

// The steps from a block's cells in one direction. `corner` is its first cell, and `stride` is 1
// for the steps across, or the layer's width for those down.
data Steps { corner: Int, stride: Int }

// Passes each step from a square of `n` by `n` cells, centered on the block, with its column.
inline fn Layer.each_step<n>(self, steps: Steps, visit: fn(Int, Step)) {
  first = steps.corner - (n - block_cells) / 2 * (@width + 1) - @gap / 2 * steps.stride
  for y in 0..n {
    from = first + y * @width
    to = from + @gap * steps.stride
    (my_start, my_end) = (@mine[from..][..n], @mine[to..][..n])
    (low_start, low_end) = (@lowest[from..][..n], @lowest[to..][..n])
    (high_start, high_end) = (@highest[from..][..n], @highest[to..][..n])
    for k in 0..n {
      (lowest, highest) = (low_end[k] - high_start[k], high_end[k] - low_start[k])
      visit(k, Step { mine: my_end[k] - my_start[k], lowest, highest })
    }
  }
}

simd fn Layer.most_unexplained(self, steps: Steps) -> F32 {
  simd512.enable()

  var most = [F32(0); block_cells]
  @each_step<block_cells>(steps, (k, step) => { most[k] = greater(most[k], step.unexplained()) })
  greatest(most)
}

// Whether grain could change a step by `height`.
simd fn Layer.is_grainy(self, steps: Steps, height: F32) -> Bool {
  simd512.enable()

  var changed = [F32(0); block_cells]
  @each_step<block_cells>(steps, (k, step) => {
    changed[k] += if (step.mine - step.nearest()).abs() > height / grain_peak { 1.0 } else { 0.0 }
  })

  changed.sum() > grainy_share * F32(block_cells * block_cells)
}

// The lowest limit that the block's grain couldn't reach by itself, if that's under
// `stark_in_grain`.
fn Layer.limit_in_grain(self, steps: Steps) -> F32 {
  var limit = stark
  while limit < stark_in_grain and @is_grainy(steps, limit) { limit += grain_notch }
  limit
}

// In and around a block: the height of the edges that both pictures have, and whether one of the
// pictures is softer.
data Setting { shared_edge: F32 = 0.0, is_one_softer: Bool = false }

const setting_cells = block_cells + 2 * reach

simd fn Layer.setting(self, steps: Steps) -> Setting {
  simd512.enable()

  var my_tallest = [F32(0); setting_cells], their_tallest = [F32(0); setting_cells]
  var my_squares = [F32(0); setting_cells], their_squares = [F32(0); setting_cells]
  @each_step<setting_cells>(steps, (k, step) => {
    theirs = 0.5 * (step.lowest + step.highest)
    my_tallest[k] = greater(my_tallest[k], step.mine.abs())
    their_tallest[k] = greater(their_tallest[k], theirs.abs())
    my_squares[k] += step.mine * step.mine
    their_squares[k] += theirs * theirs
  })

  (mine, theirs) = (my_squares.sum(), their_squares.sum())
  Setting {
    shared_edge: min(greatest(my_tallest), greatest(their_tallest)),
    is_one_softer: max(mine, theirs) > softer * min(mine, theirs),
  }
}

// A block's most unexplained step, when that's too tall to have drifted from an edge nearby.
data Excess { height: F32, setting: Setting }

fn Layer.excess(self, steps: Steps, limit: F32, is_resized: Bool) -> Excess? {
  height = @most_unexplained(steps)
  if height <= limit { return none }  // Most blocks end here, and the setting is slow to work out.
  setting = @setting(steps)
  if height <= limit + drift(is_resized) * setting.shared_edge { return none }
  Excess { height, setting }
}

// Whether it could be what's left of an edge that's blurred further than the last layer is. A
// shrunk keeper's ranges already excuse so much that allowing for this too would hide damage.
fn Excess.may_be_heavy_blur(self, limit: F32, is_resized: Bool) -> Bool {
  not is_resized and @height <= limit + min(heavy_drift * @setting.shared_edge, heavy_blur)
}

// The limit for the layer after one that had this limit.
// - If that one had an excess, the question is whether blurring both pictures gets rid of it.
//   Blurring also halves a thin line's height, so the limit is halved too, or a line that only one
//   picture has would pass for a blur.
// - If not, the next layer looks afresh, for a soft mark that has no tall step until it's seen from
//   further off. Blurring has evened out the grain, so that no longer raises the limit.
fn next_limit(limit: F32, had_excess: Bool) -> F32 {
  if had_excess { limit / 2.0 } else { stark }
}

// Some whole blocks with a margin around them, as they are and blurred twice.
pub type Tile { layers: [Layer; 3], is_resized: Bool }

pub fn Tile.new(view: View, exposures: Exposures, cell_side: Int, is_resized: Bool) -> Tile {
  fine = Layer {
    width: view.mine.area.across.size() / cell_side,
    gap: 1,
    mine: cells_of(view.mine, exposures.mine, cell_side),
    lowest: cells_of(view.theirs.lowest, exposures.theirs, cell_side),
    highest: cells_of(view.theirs.highest, exposures.theirs, cell_side),
  }

  medium = fine.coarser()
  coarse = medium.coarser()
  Tile { layers: [fine, medium, coarse], is_resized }
}

// The middle one is more than faint, but resizing, blur or grain could explain it.
pub type Difference = faint | excusable | stark

// Judges the block that starts this many cells into the tile.
pub fn Tile.difference(self, left: Int, top: Int) -> Difference {
  corner = top * @layers[0].width + left
  (across, down) = (Steps { corner, stride: 1 }, Steps { corner, stride: @layers[0].width })
  is_faint =
    [across, down].all(steps => @layers.all(layer => layer.most_unexplained(steps) <= faint))
  if is_faint { return :faint }
  if @are_stark(across, down) or @are_stark(down, across) { :stark } else { :excusable }
}

// An excess in any layer is stark, unless one picture is softer there. Then it may only be a blur,
// and the next layer decides. `others` are the block's steps in the other direction. Being softer
// in either direction will do.
fn Tile.are_stark(self, steps: Steps, others: Steps) -> Bool {
  var limit = @layers[0].limit_in_grain(steps)
  for n, layer in @layers {
    found = layer.excess(steps, limit, @is_resized)
    if found is some(excess) {
      if not excess.setting.is_one_softer and not layer.setting(others).is_one_softer {
        return true
      }

      if n == @layers.size - 1 { return not excess.may_be_heavy_blur(limit, @is_resized) }
    }

    limit = next_limit(limit, had_excess: found is not none)
  }

  false
}
