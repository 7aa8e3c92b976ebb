// A quick way to tell apart pictures whose fingerprints are close, as any two landscapes' may be.
//
// No change of brightness turns a step up in lightness into a step down. So pictures whose steps
// often go opposite ways aren't copies, and needn't have the much slower second check.
import cpu/simd512
import ./fingerprint { Areas }
import ./orientation { Orientation }
import ./panel

const side = 8

// The lightness of 8 by 8 areas, row by row.
pub type Outline { levels: [u8; side * side] }

// Each of its areas is four of a fingerprint's, or 16 cells.
pub fn Outline.new(areas: Areas) -> Outline {
  var levels = [u8(0); side * side]
  for y in 0..side {
    (top, bottom) = (areas.chunk(2 * y, 2 * side), areas.chunk(2 * y + 1, 2 * side))
    for x in 0..side {
      sum = top[2 * x] + top[2 * x + 1] + bottom[2 * x] + bottom[2 * x + 1]
      levels[y * side + x] = u8(sum / (256 * 16))
    }
  }

  Outline { levels }
}

// For each orientation, the area that ends up in each place.
const sources = all_sources()

fn all_sources() -> [[u8; side * side]; 8] {
  var places = [[u8(0); side * side]; 8]
  for way in Orientation.all {
    for area in 0..side * side { places[Int(way)][area] = u8(way.source_of(area, side)) }
  }

  places
}

pub simd fn Outline.oriented(self, way: Orientation) -> Outline {
  (levels, from) = (@levels, sources[Int(way)])
  var turned = [u8(0); side * side]
  for area in 0..side * side { turned[area] = levels[from[area]] }
  Outline { levels: turned }
}

// Whether at most a twentieth of the steps, by height, go the other way in `original`.
pub simd fn Outline.agrees_with(self, original: Outline) -> Bool {
  (mine, theirs) = (@steps(), original.steps())
  var total = 0, opposed = 0
  for i in 0..step_count {
    height = min(mine[i].abs(), theirs[i].abs())
    total += height
    opposed += if (mine[i] < 0) != (theirs[i] < 0) { height } else { 0 }
  }

  20 * opposed <= total
}

const step_count = 2 * side * side
type Step = i16 where -255 <= it <= 255

// Steps go across, from a row's end to the next one's start too, and down. The spare ones are 0.
inline fn Outline.steps(self) -> [Step; step_count] {
  var steps = [Step(0); step_count]
  for area in 0..side * side {
    level = i16(@levels[area])
    steps[area] = level - i16(@levels[max(area - 1, 0)])
    steps[side * side + area] = level - i16(@levels[if area < side { area } else { area - side }])
  }

  steps
}

// An outline's steps in a byte each, with 128 for none. Taller ones are cut down to `tallest`.
pub type Slopes = [[u8; 64]; 2]

const tallest = 127

inline fn slopes_of(steps: [Step; step_count], sign: i16) -> Slopes {
  var slopes = [[u8(0); 64]; 2]
  for half in 0..2 {
    for i in 0..64 {
      slopes[half][i] = u8(128 + sign * steps[64 * half + i].clamp(-tallest, tallest))
    }
  }

  slopes
}

inline fn total_height(steps: [Step; step_count]) -> i32 {
  var total: i32 = 0
  for step in steps { total += min(step.abs(), tallest) }
  total
}

// Outlines that are ready to be compared with a probe. There's one for each lane of a panel, and
// then `nobody`, which agrees with nothing.
pub type Gallery { slopes: List<Slopes>, heights: List<u16> }
  where slopes.size == nobody + 1 and heights.size == nobody + 1

pub const nobody = panel.lane_count

pub simd fn Gallery.new(outlines: [Outline]) -> Gallery {
  require outlines.size <= nobody

  var slopes = List.filled(nobody + 1, [[u8(0); 64]; 2])
  var heights = List.filled(nobody + 1, u16.max_value())
  for i, outline in outlines {
    steps = outline.steps()
    slopes[i] = slopes_of(steps, 1)
    heights[i] = u16(total_height(steps))
  }

  Gallery { slopes, heights }
}

pub type Probe { slopes: Slopes, reversed: Slopes, allowance: i32 }

pub simd fn Probe.new(outline: Outline) -> Probe {
  steps = outline.steps()
  var cut_off: i32 = 0
  for step in steps { cut_off += max(step.abs() - tallest, 0) }
  Probe {
    slopes: slopes_of(steps, 1),
    reversed: slopes_of(steps, -1),
    allowance: 2 * cut_off - 18 * total_height(steps),
  }
}

// Sums the differences from the probe's slopes in the low half of each number, and those from their
// reverse in the high half. Neither total can pass 128 * 255, so nothing wraps, here or in `fold`.
inline fn Probe.differences(self, theirs: Slopes) -> [u64; 8] {
  a = simd512.sum_abs_diff_u8x64(theirs[0], @slopes[0])
  b = simd512.sum_abs_diff_u8x64(theirs[1], @slopes[1])
  c = simd512.sum_abs_diff_u8x64(theirs[0], @reversed[0])
  d = simd512.sum_abs_diff_u8x64(theirs[1], @reversed[1])
  var both = [u64(0); 8]
  for k in 0..8 { both[k] = (a[k] +% b[k]) | ((c[k] +% d[k]) <<% 32) }
  both
}

// Adds up each pair of neighbors in `a`, and then in `b`.
inline fn fold(a: [u64; 8], b: [u64; 8]) -> [u64; 8] {
  var both = [u64(0); 16], sums = [u64(0); 8]
  for k in 0..8 {
    both[k] = a[k]
    both[8 + k] = b[k]
  }

  for k in 0..8 { sums[k] = both[2 * k] +% both[2 * k + 1] }
  sums
}

// Returns a bit for each of eight outlines, which is set if it may agree with the probe's. That's
// the rule of `agrees_with`, except that very tall steps get the benefit of the doubt.
//
// Two steps are as far apart as their heights add up to, less twice the lower one if they go the
// same way. So a sum of differences, which has an instruction of its own, tells how much height is
// shared, and one with the reversed slopes tells how much is opposed. The rule is that 19 times the
// opposed height is at most the shared.
pub inline fn Gallery.may_agree(self, probe: Probe, numbers: [u16]) -> u8 {
  require numbers.size == 8

  var rows = [[u64(0); 8]; 8]
  for i in 0..8 { rows[i] = probe.differences(@slopes[numbers[i]]) }
  sums = fold(
    fold(fold(rows[0], rows[1]), fold(rows[2], rows[3])),
    fold(fold(rows[4], rows[5]), fold(rows[6], rows[7])),
  )

  var agreeing: u8 = 0
  for k in 0..8 {
    (from_slopes, from_reversed) = (i32(u16.wrap(sums[k])), i32(u16.wrap(sums[k] >> 32)))
    balance = from_slopes - 19 * from_reversed + 18 * i32(@heights[numbers[k]])
    agreeing |= if balance <= probe.allowance { u8(1) << k } else { 0 }
  }

  agreeing
}
