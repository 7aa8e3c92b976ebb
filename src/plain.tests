// The rules in their plain form, which the tuned code has to agree with. Don't share code with it.
import ./canvas { Canvas }
import ./netpbm { Layout }
import ./orientation { Orientation }

// A picture with its thumbnail: the red, green and blue of 32 by 32 cells.
pub data Model { layout: Layout, samples: List<u8>, small: List<Int> }

// How much of a pixel lies in a cell, in 32nds, along a side of `length` pixels.
fn overlap(pixel: Int, cell: Int, length: Int) -> Int {
  min(32 * (pixel + 1), (cell + 1) * length) - max(32 * pixel, cell * length)
}

pub fn Model.new(drawn: Canvas) -> Model {
  Layout { width, height, .. } = drawn.layout
  small = List.filled_by(3072, i => {
    (column, row) = (i / 3 % 32, i / 96)
    var total = 0
    for y in row * height / 32..((row + 1) * height).ceil_div(32) {
      for x in column * width / 32..((column + 1) * width).ceil_div(32) {
        total += overlap(x, column, width) * overlap(y, row, height) * drawn.at(x, y, i % 3)
      }
    }

    (total + width * height / 2) / (width * height)
  })

  Model { layout: drawn.layout, samples: drawn.samples, small }
}

// The total lightness of each of `side` by `side` areas.
fn areas(small: [Int], side: Int) -> List<Int> {
  var sums = List.filled(side * side, 0)
  for cell in 0..1024 {
    sums[cell / 32 * side / 32 * side + cell % 32 * side / 32] += 77 * small[3 * cell]
      + 150 * small[3 * cell + 1]
      + 29 * small[3 * cell + 2]
  }

  sums
}

fn contrast(small: [Int]) -> F64 {
  cells = areas(small, 32)
  F64(cells.sum(cell => cell * cell) * 1024 - cells.sum().pow(2)).sqrt() / F64(256 * 1024)
}

fn is_gray(small: [Int]) -> Bool { small.chunks(3).all(cell => cell.min() == cell.max()) }

fn is_clipped(level: Int) -> Bool { level <= 2 or level >= 253 }

pub fn Model.is_nearly_blank(self) -> Bool {
  var counts = [0; 256]
  for cell in areas(@small, 32) { counts[cell / 256] += 1 }
  any darkest in 0..=244 { counts[darkest..darkest + 12].sum() >= 992 }
}

pub fn Model.sharpness(self) -> Int {
  var energy = 0
  for i, level in @samples {
    if i % @layout.row_samples() >= @layout.channels {
      energy += (Int(level) - @samples[i - @layout.channels]).pow(2)
    }

    if i >= @layout.row_samples() {
      energy += (Int(level) - @samples[i - @layout.row_samples()]).pow(2)
    }
  }

  detail = (F64(energy) / F64(@samples.size)).sqrt()
  (clipped_share, mean_level) = (F64(@small.count(is_clipped)) / 3072.0, F64(@small.sum()) / 3072.0)
  score = detail / contrast(@small) / (1.0 + min(clipped_share, 0.2)) / mean_level.pow(0.15)
  (score * 1e9).to_int() else panic("a blank picture has no score")
}

// Which of the 16 by 16 areas are light.
pub fn Model.bits(self) -> List<Bool> {
  levels = areas(@small, 16)
  ordered = levels.sorted()
  median = (ordered[127] + ordered[128]) / 2
  margin = levels.sum(level => (level - median).abs()) / 256 / 8
  levels.map(level => level > max(median - margin, ordered[0] + margin))
}

// `mine` is turned by `way` first.
pub fn distance(mine: [Bool], way: Orientation, theirs: [Bool]) -> Int {
  List.filled_by(256, bit => Int(mine[way.source_of(bit, 16)] != theirs[bit])).sum()
}

fn outlines_agree(mine: [Int], theirs: [Int]) -> Bool {
  (a, b) = (areas(mine, 8).map(sum => sum / 4096), areas(theirs, 8).map(sum => sum / 4096))
  var total = 0, opposed = 0
  for stride in [1, 8] {
    for area in stride..64 {
      (my_step, their_step) = (a[area] - a[area - stride], b[area] - b[area - stride])
      total += min(my_step.abs(), their_step.abs())
      if my_step * their_step < 0 { opposed += min(my_step.abs(), their_step.abs()) }
    }
  }

  20 * opposed <= total
}

// Sums in eight lanes, since the order of the additions decides how they round.
fn add_terms(edit sums: [F64; 8], before: [Int], after: [Int], weight: F64) {
  var lanes = [[0.0; 8]; 8]
  for i, level in after {
    if is_clipped(level) { continue }
    (t, y) = (F64(F32(before[i]).sqrt()), F64(level))
    x = t * t
    for term, value in [1.0, t, x, x * t, x * x, y, y * t, y * x] { lanes[term][i % 8] += value }
  }

  for term in 0..8 { sums[term] += weight * lanes[term].sum() }
}

// Returns a, b and c of the curve `a + b√x + cx`.
pub fn fit(before: [Int], after: [Int]) -> (F64, F64, F64) {
  anchors = [4, 16, 40, 80, 120, 160, 200, 250]
  var sums = [0.0; 8]
  add_terms(edit sums, anchors, anchors, 0.01)
  add_terms(edit sums, before, after, 1.0)
  [n, t, x, tx, xx, y, yt, yx] = sums
  (t_spread, x_spread, t_with_x) = (x - t * t / n, xx - x * x / n, tx - t * x / n)
  (y_with_t, y_with_x) = (yt - y * t / n, yx - y * x / n)
  x_per_t = t_with_x / t_spread
  c = (y_with_x - x_per_t * y_with_t) / (x_spread - x_per_t * t_with_x)
  b = y_with_t / t_spread - c * x_per_t
  ((y - b * t - c * x) / n, b, c)
}

// The lowest and highest of each sample's color, in its cell and the cells around it.
fn extremes(small: [Int]) -> List<(Int, Int)> {
  List.filled_by(3072, i => {
    var low = 255, high = 0
    for y in max(i / 96 - 1, 0)..min(i / 96 + 2, 32) {
      for x in max(i / 3 % 32 - 1, 0)..min(i / 3 % 32 + 2, 32) {
        level = small[96 * y + 3 * x + i % 3]
        (low, high) = (min(low, level), max(high, level))
      }
    }

    (low, high)
  })
}

pub fn is_derived(after: [Int], before: [Int], drift: F64) -> Bool {
  (near_before, near_after) = (extremes(before), extremes(after))
  trusted = List.filled_by(3072, i => {
    if near_after[i].1 >= 253 and near_before[i].1 < 253 { 255 } else { after[i] }
  })

  (a, b, c) = fit(before, trusted)
  var squares = [0.0; 8], worst = 0.0
  for i in 0..3072 {
    expected = (a + b * F64(F32(before[i]).sqrt()) + c * F64(before[i])).clamp(0.0, 255.0)
    edge = min(near_before[i].1 - near_before[i].0, near_after[i].1 - near_after[i].0)
    error = max((expected - F64(after[i])).abs() - drift * F64(edge), 0.0)
    squares[i % 8] += error * error
    worst = max(worst, error)
  }

  worst <= 24.0 and (squares.sum() / 3072.0).sqrt() <= 0.05 * contrast(after)
}

// In each of 16 patches, my steps go the way that theirs do, and are from a quarter to four times
// as tall.
pub fn textures_agree(mine: [Int], theirs: [Int], drift: F64) -> Bool {
  (near_mine, near_theirs) = (extremes(mine), extremes(theirs))
  edges = List.filled_by(3072, i => {
    min(near_mine[i].1 - near_mine[i].0, near_theirs[i].1 - near_theirs[i].0)
  })

  gain = contrast(mine) / contrast(theirs)
  var errors = [0.0; 16], heights = [0.0; 16]
  for i in 0..3072 {
    (x, y) = (i / 3 % 32, i / 96)
    for (j, is_inside) in [(i + 3, x < 31), (i + 96, y < 31)] {
      if not is_inside { continue }
      step = F64(if theirs[j] < theirs[i] { mine[i] - mine[j] } else { mine[j] - mine[i] })
      height = F64((theirs[j] - theirs[i]).abs()) * gain
      least = if is_clipped(mine[i]) or is_clipped(mine[j]) { 0.0 } else { height / 4.0 }
      miss = (step - step.clamp(least, height * 4.0)).abs()
      errors[y / 8 * 4 + x / 8] += max(miss - drift * F64(max(edges[i], edges[j])), 0.0).powi(2)
      heights[y / 8 * 4 + x / 8] += step * step
    }
  }

  every patch in 0..16 {
    (errors[patch] / 384.0).sqrt() <= 0.75 + 0.1 * (heights[patch] / 384.0).sqrt()
  }
}

// For pictures that aren't nearly blank.
pub fn Model.passes_second_check(self, keeper: Model, way: Orientation) -> Bool {
  Layout { width, height, .. } = keeper.layout
  (across, down) = if way.swaps_sides { (height, width) } else { (width, height) }
  (a, b) = (@layout.width * down, @layout.height * across)
  longest_side = max(max(width, height), max(@layout.width, @layout.height))
  if (a - b).abs() > max(a, b) / 50 + longest_side { return false }

  theirs = List.filled_by(3072, i => keeper.small[3 * way.source_of(i / 3, 32) + i % 3])
  shortest_side = min(min(width, height), min(@layout.width, @layout.height))
  is_resized = min(width, height) != min(@layout.width, @layout.height)
  drift = min(0.05 + 48.0 / F64(shortest_side), if is_resized { 0.75 } else { 0.1 })
  is_on_black = [@small, theirs].all(small => small.count(level => level <= 2) >= 384)
  is_on_white = [@small, theirs].all(small => small.count(level => level >= 253) >= 384)
  leeway = if is_on_black or is_on_white { max(drift, 0.2) } else { drift }
  is_gray(@small) == is_gray(theirs)
    and outlines_agree(@small, theirs)
    and textures_agree(@small, theirs, drift)
    and (is_derived(@small, theirs, leeway) or is_derived(theirs, @small, leeway))
}

// Returns each duplicate's position with its keeper's, how it was turned, and their distance.
// The first `originals` are never removed.
pub fn removals(ranked: [Model], originals: Int = 0) -> List<(Int, Int, Orientation, Int)> {
  removals_if(ranked, originals, (_, _, _) => true)
}

// `is_passed` is the third check, of a duplicate, a keeper and a way to turn that.
pub fn removals_if(
  ranked: [Model],
  originals: Int,
  is_passed: fn(Int, Int, Orientation) -> Bool,
) -> List<(Int, Int, Orientation, Int)> {
  (blanks, bits) = (ranked.map(Model.is_nearly_blank), ranked.map(Model.bits))
  var kept = List<Int>(), found = List<(Int, Int, Orientation, Int)>()
  for at, mine in ranked {
    var matches = List<(Int, Int, Orientation, Int)>()
    for keeper in kept {
      theirs = ranked[keeper].layout
      if at < originals or theirs.max_value < mine.layout.max_value { continue }
      if theirs.width * theirs.height < mine.layout.width * mine.layout.height { continue }
      if blanks[at] or blanks[keeper] {
        if mine == ranked[keeper] { matches.push((at, keeper, :same, 0)) }
        continue
      }

      for turn in Orientation.all {
        apart = distance(bits[at], turn, bits[keeper])
        if matches.is_empty()
            and apart <= 40
            and mine.passes_second_check(ranked[keeper], turn.inverse())
            and is_passed(at, keeper, turn.inverse()) {
          matches.push((at, keeper, turn.inverse(), apart))
        }
      }
    }

    if matches.first() is some(first) { found.push(first) } else { kept.push(at) }
  }

  found
}
