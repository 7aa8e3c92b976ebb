// A quick way to tell apart pictures whose fingerprints are close, as any two landscapes' may be.
//
// No change of brightness turns a step up in lightness into a step down. So pictures whose steps
// often go opposite ways aren't copies, and needn't have the much slower second check.
part proofs/outline

import cpu/simd512
import ./fingerprint { AreaLevels }
import ./orientation { Orientation }
import ./panel

const side = 8

// The lightness of 8 by 8 areas, row by row.
pub type Outline { levels: [u8; side * side] }

// Each of its areas is four of a fingerprint's, or 16 cells.
pub fn Outline.new(areas: AreaLevels) -> Outline {
  var levels = [u8(0); side * side]
  for y in 0..side {
    (top, bottom) = (areas.chunk(2 * y, 2 * side), areas.chunk(2 * y + 1, 2 * side))
    for x in 0..side {
      sum = top[2 * x] + top[2 * x + 1] + bottom[2 * x] + bottom[2 * x + 1]
      levels[y * side + x] = u8(sum / (256 * 16))
    }
  }

  Outline { levels }
}

// For each orientation, the area that ends up in each place.
const sources = all_sources()

fn all_sources() -> [[u8; side * side]; 8] {
  var places = [[u8(0); side * side]; 8]
  for way in Orientation.all {
    for area in 0..side * side { places[Int(way)][area] = u8(way.source_of(area, side)) }
  }

  places
}

pub simd fn Outline.oriented(self, way: Orientation) -> Outline {
  (levels, from) = (@levels, sources[Int(way)])
  var turned = [u8(0); side * side]
  for area in 0..side * side { turned[area] = levels[from[area]] }
  Outline { levels: turned }
}

// Whether at most a twentieth of the steps, by height, go the other way in `keeper`.
pub spec fn agree(mine: Outline, keeper: Outline) -> Bool {
  opaque

  opposition(mine, keeper, step_count) <= 0
}

pub simd fn Outline.agrees_with(self, keeper: Outline) -> Bool {
  claim result == agree(self, keeper)

  (mine, theirs) = (@steps(), keeper.steps())
  var total = 0, opposed = 0
  for i in 0..step_count {
    invariant 20 * opposed - total == opposition(self, keeper, i)

    height = min(mine[i].abs(), theirs[i].abs())
    total += height
    opposed += if (mine[i] < 0) != (theirs[i] < 0) { height } else { 0 }
  }

  20 * opposed <= total
}

const step_count = 2 * side * side
type Step = i16 where -255 <= it <= 255

// Steps go across, from a row's end to the next one's start too, and down. The spare ones are 0.
inline fn Outline.steps(self) -> [Step; step_count] {
  claim every i in 0..step_count { result[i] == @step(i) }

  var steps = [Step(0); step_count]
  for area in 0..side * side {
    level = i16(@levels[area])
    steps[area] = level - i16(@levels[max(area - 1, 0)])
    steps[side * side + area] = level - i16(@levels[if area < side { area } else { area - side }])
  }

  steps
}

// An outline's steps in a byte each, with 128 for none. Taller ones are cut down to `tallest`.
pub type Slopes = [[u8; 64]; 2]

const tallest = 127

inline fn slopes_of(steps: [Step; step_count], sign: i16) -> Slopes {
  require sign == 1 or sign == -1
  claim every half in 0..2 {
    every i in 0..64 { result[half][i] == slope(steps[64 * half + i], sign) }
  }

  var slopes = [[u8(0); 64]; 2]
  for half in 0..2 {
    for i in 0..64 {
      slopes[half][i] = u8(128 + sign * steps[64 * half + i].clamp(-tallest, tallest))
    }
  }

  slopes
}

inline fn total_height(outline: Outline) -> i32 {
  claim result == outline.height(step_count)

  var total: i32 = 0
  for step in outline.steps() { total += min(step.abs(), tallest) }

  total
}

// Outlines that are ready to be compared with a probe. There's one for each lane of a panel, and
// then `nobody`, which agrees with nothing.
pub type Gallery {
  pub readonly outlines: ProofOnly<List<Outline>>,
  slopes: List<Slopes>,
  heights: List<u16>,
} where slopes.size == nobody + 1 and heights.size == nobody + 1
  claim @outlines.size <= nobody and @heights[nobody] == u16.max_value()
  claim every i, outline in @outlines {
    are_slopes_of(@slopes[i], outline, 1) and @heights[i] == outline.height(step_count)
  }

pub const nobody = panel.lane_count

pub simd fn Gallery.new(outlines: [Outline]) -> Gallery {
  require outlines.size <= nobody
  claim result.outlines == outlines

  var slopes = List.filled(nobody + 1, [[u8(0); 64]; 2])
  var heights = List.filled(nobody + 1, u16.max_value())
  for i, outline in outlines {
    slopes[i] = slopes_of(outline.steps(), 1)
    heights[i] = u16(total_height(outline))
  }

  Gallery { outlines: proof_only(outlines), slopes, heights }
}

pub type Probe {
  pub readonly outline: ProofOnly<Outline>,
  slopes: Slopes,
  reversed: Slopes,
  allowance: i32,
}
  claim are_slopes_of(@slopes, @outline, 1) and are_slopes_of(@reversed, @outline, -1)
  claim @allowance == 2 * @outline.cut_off(step_count) - 18 * @outline.height(step_count)

pub simd fn Probe.new(outline: Outline) -> Probe {
  claim result.outline == outline

  steps = outline.steps()
  var cut_off: i32 = 0
  for i, step in steps {
    invariant cut_off == outline.cut_off(i)

    cut_off += max(step.abs() - tallest, 0)
  }

  Probe {
    outline: proof_only(outline),
    slopes: slopes_of(steps, 1),
    reversed: slopes_of(steps, -1),
    allowance: 2 * cut_off - 18 * total_height(outline),
  }
}

// Sums the differences between two rows of bytes, eight at a time.
inline fn gaps_in(a: [u8; 64], b: [u8; 64]) -> [u64; 8] {
  claim total(result) == gaps(a, b, 64)
  claim every sum in result { sum <= 8 * 255 }

  simd512.sum_abs_diff_u8x64(a, b)
}

// Sums the differences from the probe's slopes in the low half of each number, and those from their
// reverse in the high half.
inline fn Probe.differences(self, theirs: Slopes) -> [u64; 8] {
  claim total(result) == all_gaps(theirs, @slopes) + (1 << 32) * all_gaps(theirs, @reversed)

  (a, b) = (gaps_in(theirs[0], @slopes[0]), gaps_in(theirs[1], @slopes[1]))
  (c, d) = (gaps_in(theirs[0], @reversed[0]), gaps_in(theirs[1], @reversed[1]))
  var both = [u64(0); 8]
  for k in 0..8 { both[k] = pack(a[k], b[k], c[k], d[k]) }
  both
}

// The sums here and in `fold` never wrap. With a plain `+`, each would be tested as it runs.
inline fn pack(a: u64, b: u64, c: u64, d: u64) -> u64 {
  proved require a < 1 << 16, b < 1 << 16, c < 1 << 16, d < 1 << 16
  claim result == a + b + (1 << 32) * (c + d) by bits

  (a +% b) | ((c +% d) <<% 32)
}

// Adds up each pair of neighbors in `a`, and then in `b`.
inline fn fold(a: [u64; 8], b: [u64; 8]) -> [u64; 8] {
  proved require total(a) < 1 << 64, total(b) < 1 << 64
  claim result[0] == a[0] + a[1], result[1] == a[2] + a[3]
  claim result[2] == a[4] + a[5], result[3] == a[6] + a[7]
  claim result[4] == b[0] + b[1], result[5] == b[2] + b[3]
  claim result[6] == b[4] + b[5], result[7] == b[6] + b[7]

  var both = [u64(0); 16], sums = [u64(0); 8]
  for k in 0..8 {
    both[k] = a[k]
    both[8 + k] = b[k]
  }

  for k in 0..8 { sums[k] = both[2 * k] +% both[2 * k + 1] }
  sums
}

inline fn totals(rows: [[u64; 8]; 8]) -> [u64; 8] {
  proved require every i in 0..8 { total(rows[i]) < 1 << 48 }
  claim every i in 0..8 { result[i] == total(rows[i]) }

  fold(
    fold(fold(rows[0], rows[1]), fold(rows[2], rows[3])),
    fold(fold(rows[4], rows[5]), fold(rows[6], rows[7])),
  )
}

// Returns a bit for each of eight outlines, which is set if it may agree with the probe's. That's
// the rule of `agrees_with`, except that very tall steps get the benefit of the doubt.
//
// Two steps are as far apart as their heights add up to, less twice the lower one if they go the
// same way. So a sum of differences, which has an instruction of its own, tells how much height is
// shared, and one with the reversed slopes tells how much is opposed. The rule is that 19 times the
// opposed height is at most the shared.
pub inline fn Gallery.may_agree(self, probe: Probe, numbers: [u16]) -> u8 {
  require numbers.size == 8
  proved require every number in numbers { number <= nobody }
  claim never panics

  // No outline that agrees is lost.
  claim every k in 0..8 {
    if numbers[k] < @outlines.size and agree(probe.outline, @outlines[numbers[k]]) {
      has_bit(result, k)
    }
  }

  claim every k in 0..8 { numbers[k] != nobody or not has_bit(result, k) }

  var rows = [[u64(0); 8]; 8]
  for i in 0..8 {
    invariant every done in 0..i {
      numbers[done] <= nobody and total(rows[done]) == probe.packed_gaps(@slopes[numbers[done]])
    }

    rows[i] = probe.differences(@slopes[numbers[i]])
  }

  sums = totals(rows)
  var agreeing: u8 = 0
  for k in 0..8 {
    invariant every j in 0..8 {
      has_bit(agreeing, j)
        == (j < k and probe.is_balanced(@slopes[numbers[j]], @heights[numbers[j]]))
    }

    spec theirs = @slopes[numbers[k]]
    proof halves_unpack(sums[k], all_gaps(theirs, probe.slopes), all_gaps(theirs, probe.reversed))
    (from_slopes, from_reversed) = (i32(u16.wrap(sums[k])), i32(u16.wrap(sums[k] >> 32)))
    balance = from_slopes - 19 * from_reversed + 18 * i32(@heights[numbers[k]])
    proof one_more_bit(agreeing, k, balance <= probe.allowance)
    agreeing |= if balance <= probe.allowance { u8(1) << k } else { 0 }
  }

  prove every k in 0..8 {
    if numbers[k] < @outlines.size and agree(probe.outline, @outlines[numbers[k]]) {
      has_bit(agreeing, k)
    }
  } by {
    agreement_balances(probe, @outlines[numbers[k]], @slopes[numbers[k]])
  }

  agreeing
}
