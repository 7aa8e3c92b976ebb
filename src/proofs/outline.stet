part of outline

spec fn Outline.step(self, i: Int) -> Int {
  opaque

  claim -255 <= result <= 255

  if not 0 <= i < step_count { return 0 }
  if i < 64 { return Int(@levels[i]) - @levels[max(i - 1, 0)] }
  if i < 64 + side { 0 } else { Int(@levels[i - 64]) - @levels[i - 64 - side] }
}

// What one pair of steps adds to 20 times the opposed height, less the whole height.
spec fn strain(mine: Int, theirs: Int) -> Int {
  height = min(mine.abs(), theirs.abs())
  if (mine < 0) != (theirs < 0) { 19 * height } else { -height }
}

spec fn opposition(mine: Outline, theirs: Outline, end: Int) -> Int {
  decreases end

  if end <= 0 { return 0 }
  opposition(mine, theirs, end - 1) + strain(mine.step(end - 1), theirs.step(end - 1))
}

spec fn Outline.height(self, end: Int) -> Int {
  decreases end
  claim 0 <= result <= tallest * max(end, 0)

  if end <= 0 { 0 } else { @height(end - 1) + min(@step(end - 1).abs(), tallest) }
}

spec fn Outline.cut_off(self, end: Int) -> Int {
  decreases end
  claim 0 <= result <= 128 * max(end, 0)

  if end <= 0 { 0 } else { @cut_off(end - 1) + max(@step(end - 1).abs() - tallest, 0) }
}

spec fn slope(step: Int, sign: Int) -> Int {
  cut = max(min(step, tallest), -tallest)
  if sign > 0 { 128 + cut } else { 128 - cut }
}

spec fn are_slopes_of(slopes: Slopes, outline: Outline, sign: Int) -> Bool {
  opaque

  every half in 0..2 {
    every i in 0..64 { slopes[half][i] == slope(outline.step(64 * half + i), sign) }
  }
}

spec fn total(row: [u64; 8]) -> Int {
  row[0] + row[1] + row[2] + row[3] + row[4] + row[5] + row[6] + row[7]
}

spec fn gap(a: [u8; 64], b: [u8; 64], i: Int) -> Int {
  if 0 <= i < 64 { (Int(a[i]) - b[i]).abs() } else { 0 }
}

spec fn gaps(a: [u8; 64], b: [u8; 64], end: Int) -> Int {
  decreases end
  claim 0 <= result <= 255 * max(end, 0)

  if end <= 0 { 0 } else { gaps(a, b, end - 1) + gap(a, b, end - 1) }
}

spec fn all_gaps(a: Slopes, b: Slopes) -> Int { gaps(a[0], b[0], 64) + gaps(a[1], b[1], 64) }

spec fn Probe.packed_gaps(self, theirs: Slopes) -> Int {
  all_gaps(theirs, @slopes) + (1 << 32) * all_gaps(theirs, @reversed)
}

spec fn Probe.is_balanced(self, theirs: Slopes, height: Int) -> Bool {
  all_gaps(theirs, @slopes) - 19 * all_gaps(theirs, @reversed) + 18 * height <= @allowance
}

proof fn halves_unpack(both: u64, low: Int, high: Int) {
  require 0 <= low < 1 << 16, 0 <= high < 1 << 16, both == low + (1 << 32) * high
  claim u16.wrap(both) == low and u16.wrap(both >> 32) == high
}

proof fn one_more_bit(mask: u8, k: Int, is_set: Bool) {
  require 0 <= k < 8
  claim every j in 0..8 {
    has_bit(mask | (if is_set { u8(1) << k } else { 0 }), j)
      == (has_bit(mask, j) or is_set and j == k)
  } by bits
}

// The part of the balance that comes from the first `end` steps.
spec fn excess(mine: Outline, theirs: Outline, end: Int) -> Int {
  18 * theirs.height(end)
    + 18 * mine.height(end)
    - 2 * mine.cut_off(end)
    - 2 * opposition(mine, theirs, end)
}

proof fn half_balances(probe: Probe, theirs: Outline, slopes: Slopes, half: Int, end: Int) {
  require are_slopes_of(slopes, theirs, 1), 0 <= half < 2, 0 <= end <= 64
  claim gaps(slopes[half], probe.slopes[half], end)
      - 19 * gaps(slopes[half], probe.reversed[half], end)
      + excess(probe.outline, theirs, 64 * half + end)
    <= excess(probe.outline, theirs, 64 * half)

  if end > 0 {
    half_balances(probe, theirs, slopes, half, end - 1)
    (my_step, their_step) =
      (probe.outline.step(64 * half + end - 1), theirs.step(64 * half + end - 1))
    prove probe.reversed[half][end - 1] == slope(my_step, -1)
  }
}

proof fn agreement_balances(probe: Probe, theirs: Outline, slopes: Slopes) {
  require are_slopes_of(slopes, theirs, 1), agree(probe.outline, theirs)
  claim probe.is_balanced(slopes, theirs.height(step_count))

  half_balances(probe, theirs, slopes, 0, 64)
  half_balances(probe, theirs, slopes, 1, 64)
}
