part of panel

// ---- Lanes and digits

// One lane's bit of a row, as a number.
spec fn at(row: Row, lane: Int) -> Int {
  opaque

  claim 0 <= result <= 1

  Int(is_set(row, lane))
}

spec fn six_digits(digits: [Row; 6], lane: Int) -> Int {
  at(digits[0], lane)
    + 2 * at(digits[1], lane)
    + 4 * at(digits[2], lane)
    + 8 * at(digits[3], lane)
    + 16 * at(digits[4], lane)
    + 32 * at(digits[5], lane)
}

spec fn nine_digits(digits: [Row; digit_count], lane: Int) -> Int {
  at(digits[0], lane)
    + 2 * at(digits[1], lane)
    + 4 * at(digits[2], lane)
    + 8 * at(digits[3], lane)
    + 16 * at(digits[4], lane)
    + 32 * at(digits[5], lane)
    + 64 * at(digits[6], lane)
    + 128 * at(digits[7], lane)
    + 256 * at(digits[8], lane)
}

// The number that a lane has when each word is repeated along a row.
spec fn number_in(words: [u64; digit_count], lane: Int) -> Int {
  at([words[0]; 8], lane)
    + 2 * at([words[1]; 8], lane)
    + 4 * at([words[2]; 8], lane)
    + 8 * at([words[3]; 8], lane)
    + 16 * at([words[4]; 8], lane)
    + 32 * at([words[5]; 8], lane)
    + 64 * at([words[6]; 8], lane)
    + 128 * at([words[7]; 8], lane)
    + 256 * at([words[8]; 8], lane)
}

spec fn sum_in(lowest: Row, ones: Row, twos: Row, higher: [Row; 6], lane: Int) -> Int {
  at(lowest, lane) + 2 * at(ones, lane) + 4 * at(twos, lane) + 8 * six_digits(higher, lane)
}

spec fn all_or_none(is_all: Bool) -> u64 {
  if is_all { u64.max_value() } else { 0 }
}

spec fn are_digits_of(words: [u64; digit_count], number: Int) -> Bool {
  0 <= number < 512
    and every digit in 0..digit_count { words[digit] == all_or_none(has_bit(u64(number), digit)) }
}

proof fn zeros_are_zero() {
  claim every lane in 0..lane_count { at(zeros, lane) == 0 }
}

proof fn digits_add_up(n: u64) {
  require n < 512
  claim n
    == Int(has_bit(n, 0))
      + 2 * Int(has_bit(n, 1))
      + 4 * Int(has_bit(n, 2))
      + 8 * Int(has_bit(n, 3))
      + 16 * Int(has_bit(n, 4))
      + 32 * Int(has_bit(n, 5))
      + 64 * Int(has_bit(n, 6))
      + 128 * Int(has_bit(n, 7))
      + 256 * Int(has_bit(n, 8)) by bits
}

proof fn every_lane_has(words: [u64; digit_count], number: Int, lane: Int) {
  require are_digits_of(words, number), 0 <= lane < lane_count
  claim number_in(words, lane) == number

  prove every digit in 0..digit_count {
    at([words[digit]; 8], lane) == Int(has_bit(u64(number), digit))
  }

  digits_add_up(u64(number))
}

proof fn bits_add(a: u64, b: u64, c: u64, low: u64, carry: u64, bit: Int) {
  require 0 <= bit < 64, low == a ^ b ^ c, carry == (b & c) | ((b ^ c) & ~low)
  claim Int(has_bit(low, bit)) + 2 * Int(has_bit(carry, bit))
    == Int(has_bit(a, bit)) + Int(has_bit(b, bit)) + Int(has_bit(c, bit)) by bits
}

proof fn lanes_add(a: Row, b: Row, c: Row, low: Row, carry: Row, lane: Int) {
  require 0 <= lane < lane_count
  require every k in 0..8 {
    low[k] == a[k] ^ b[k] ^ c[k] and carry[k] == (b[k] & c[k]) | ((b[k] ^ c[k]) & ~low[k])
  }

  claim at(low, lane) + 2 * at(carry, lane) == at(a, lane) + at(b, lane) + at(c, lane)

  k = lane / 64
  bits_add(a[k], b[k], c[k], low[k], carry[k], lane % 64)
}

proof fn masks_lane(crossed: Row, inverts: Bool, used: Row, near: Row, lane: Int) {
  require 0 <= lane < lane_count
  require every k in 0..8 { near[k] == (crossed[k] ^ all_or_none(inverts)) & used[k] }
  claim is_set(near, lane) == (is_set(used, lane) and (at(crossed, lane) == 1) != inverts)
}

// ---- Counting a fingerprint's light areas

spec fn count_light(print: Fingerprint, end: Int) -> Int {
  decreases end
  claim 0 <= result <= max(end, 0)

  if end <= 0 { 0 } else { count_light(print, end - 1) + Int(is_light(print, end - 1)) }
}

spec fn count_set(word: u64, end: Int) -> Int {
  decreases end

  if end <= 0 { 0 } else { count_set(word, end - 1) + Int(has_bit(word, end - 1)) }
}

pub proof fn byte_has_its_bits(word: u64, bit: Int) {
  require 0 <= bit < 64
  claim has_bit(word, bit) == has_bit(byte_of(word, bit / 8), bit % 8) by bits
}

proof fn word_has_area(print: Fingerprint, k: Int, bit: Int) {
  require 0 <= k < 4, 0 <= bit < 64
  claim has_bit(print.load_le64(8 * k), bit) == is_light(print, 64 * k + bit)

  byte_has_its_bits(print.load_le64(8 * k), bit)
}

proof fn word_counts_light(print: Fingerprint, k: Int, end: Int) {
  require 0 <= k < 4, 0 <= end <= 64
  claim count_light(print, 64 * k + end)
    == count_light(print, 64 * k) + count_set(print.load_le64(8 * k), end)

  if end > 0 {
    word_counts_light(print, k, end - 1)
    word_has_area(print, k, end - 1)
  }
}

proof fn words_count_light(print: Fingerprint) {
  claim count_light(print, bit_count)
    == print.load_le64(0).count_ones()
      + print.load_le64(8).count_ones()
      + print.load_le64(16).count_ones()
      + print.load_le64(24).count_ones()

  prove every k in 0..4 {
    count_light(print, 64 * k + 64)
      == count_light(print, 64 * k) + print.load_le64(8 * k).count_ones()
  } by {
    word_counts_light(print, k, 64)
  }
}

// ---- Laying fingerprints out

spec fn is_laid_out(
  print: Fingerprint,
  lane: Int,
  rows: [Row; bit_count + 1],
  dark_counts: [Row; digit_count],
) -> Bool {
  opaque

  nine_digits(dark_counts, lane) == bit_count - count_light(print, bit_count)
    and every area in 0..=bit_count { at(rows[area], lane) == Int(is_light(print, area)) }
}

spec fn is_in_block(
  print: Fingerprint,
  lane: Int,
  bytes: [[u8; 64]; byte_count],
  darks: [u16; 64],
) -> Bool {
  0 <= lane < 64
    and darks[lane] == bit_count - count_light(print, bit_count)
    and every i in 0..byte_count { bytes[i][lane] == print[i] }
}

spec fn has_bits_of(word: u64, bytes: [u8; 64], bit: Int) -> Bool {
  opaque

  every lane in 0..64 { has_bit(word, lane) == has_bit(bytes[lane], bit) }
}

spec fn has_digits_of(word: u64, counts: [u16; 64], digit: Int) -> Bool {
  opaque

  every lane in 0..64 { has_bit(word, lane) == has_bit(counts[lane], digit) }
}

spec fn has_same_other_words(rows: [Row], before: [Row], word: Int) -> Bool {
  rows.size == before.size and every i in 0..rows.size {
    every k in 0..8 { k == word or rows[i][k] == before[i][k] }
  }
}

proof fn stays_laid_out(
  print: Fingerprint,
  lane: Int,
  word: Int,
  rows: [Row; bit_count + 1],
  counts: [Row; digit_count],
  old_rows: [Row; bit_count + 1],
  old_counts: [Row; digit_count],
) {
  require 0 <= lane < 64 * word, word < 8, is_laid_out(print, lane, old_rows, old_counts)
  require has_same_other_words(rows, old_rows, word), has_same_other_words(counts, old_counts, word)
  claim is_laid_out(print, lane, rows, counts)

  prove every area in 0..=bit_count { at(rows[area], lane) == at(old_rows[area], lane) }

  prove every digit in 0..digit_count { at(counts[digit], lane) == at(old_counts[digit], lane) }
}

proof fn block_is_laid_out(
  print: Fingerprint,
  lane: Int,
  word: Int,
  block: Block,
  rows: [Row; bit_count + 1],
  counts: [Row; digit_count],
) {
  require 0 <= word < 8, is_in_block(print, lane - 64 * word, block.bytes, block.darks)
  require rows[bit_count] == zeros
  require every area in 0..bit_count {
    has_bits_of(rows[area][word], block.bytes[area / 8], area % 8)
  }

  require every digit in 0..digit_count { has_digits_of(counts[digit][word], block.darks, digit) }
  claim is_laid_out(print, lane, rows, counts)

  zeros_are_zero()
  prove every area in 0..bit_count { at(rows[area], lane) == Int(is_light(print, area)) }

  prove every digit in 0..digit_count {
    at(counts[digit], lane) == Int(has_bit(block.darks[lane % 64], digit))
  } by {
    prove has_bit(counts[digit][word], lane % 64) == has_bit(block.darks[lane % 64], digit)
  }

  digits_add_up(block.darks[lane % 64])
}

// ---- Listing bits

proof fn set_bits_grow(words: [u64], from: Int, end: Int) {
  require from <= end
  claim set_bits(words, from).size <= set_bits(words, end).size
}

proof fn selects_set_bits(words: [u64], part: Int, row: [u16; 32], bits: u64, end: Int) {
  require 0 <= part < 2 * words.size, 0 <= end <= 32, every k in 0..32 { row[k] == 32 * part + k }
  require bits == (words[part / 2] >> (part % 2 * 32)) & 0xffff_ffff

  spec earlier = set_bits(words, 32 * part)
  spec chosen = filters.selected(row, bits, end)
  claim set_bits(words, 32 * part + end) == earlier + chosen.map(number => Int(number))

  if end > 0 {
    selects_set_bits(words, part, row, bits, end - 1)
    prove has_bit(bits, end - 1) == is_set(words, 32 * part + end - 1)
  }
}

// ---- The rows that a query picks

spec fn picks_dark_rows(print: Fingerprint) -> Bool { count_light(print, bit_count) > 128 }

spec fn is_picked(print: Fingerprint, area: Int) -> Bool {
  is_light(print, area) != picks_dark_rows(print)
}

spec fn crossing_of(print: Fingerprint, limit: Int) -> Int {
  lights = count_light(print, bit_count)
  if picks_dark_rows(print) { bit_count - lights + limit + 1 } else { bit_count + lights - limit }
}

// How many of the areas below `end` that `print` picks are light in `other`.
spec fn count_picked(print: Fingerprint, other: Fingerprint, end: Int) -> Int {
  decreases end

  if end <= 0 { return 0 }
  count_picked(print, other, end - 1) + Int(is_picked(print, end - 1) and is_light(other, end - 1))
}

// How many of the first `end` areas in `picks` are light in `other`.
spec fn count_listed(picks: [RowNumber; 128], other: Fingerprint, end: Int) -> Int {
  decreases end
  claim result >= 0

  if not 0 < end <= 128 { return 0 }
  count_listed(picks, other, end - 1) + Int(is_light(other, picks[end - 1]))
}

spec fn are_picks_of(picks: [RowNumber; 128], end: Int, print: Fingerprint) -> Bool {
  opaque

  every other: Fingerprint {
    count_listed(picks, other, end) == count_picked(print, other, bit_count)
  }
}

spec fn has_picks(words: [u64; 4], print: Fingerprint) -> Bool {
  every area in 0..bit_count { is_set(words, area) == is_picked(print, area) }
}

proof fn words_have_picks(print: Fingerprint, words: [u64; 4]) {
  require every k in 0..4 {
    words[k] == print.load_le64(8 * k) ^ all_or_none(picks_dark_rows(print))
  }

  claim has_picks(words, print)

  prove every area in 0..bit_count { is_set(words, area) == is_picked(print, area) } by {
    word_has_area(print, area / 64, area % 64)
    flips_bit(print.load_le64(8 * (area / 64)), picks_dark_rows(print), area % 64)
  }
}

proof fn flips_bit(word: u64, flips: Bool, bit: Int) {
  require 0 <= bit < 64
  claim has_bit(word ^ all_or_none(flips), bit) == (has_bit(word, bit) != flips) by bits
}

proof fn few_are_picked(print: Fingerprint, words: [u64; 4], end: Int) {
  require has_picks(words, print), 0 <= end <= bit_count
  claim set_bits(words, end).size
    == if picks_dark_rows(print) { end - count_light(print, end) } else { count_light(print, end) }

  if end > 0 { few_are_picked(print, words, end - 1) }
}

proof fn listed_are_picked(
  print: Fingerprint,
  words: [u64; 4],
  picks: [RowNumber; 128],
  other: Fingerprint,
  end: Int,
) {
  spec listed = set_bits(words, end)

  require has_picks(words, print), 0 <= end <= bit_count, listed.size <= 128
  require every i in 0..listed.size { picks[i] == listed[i] }

  claim count_listed(picks, other, listed.size) == count_picked(print, other, end)

  if end > 0 { listed_are_picked(print, words, picks, other, end - 1) }
}

proof fn picks_are_complete(
  print: Fingerprint,
  words: [u64; 4],
  picks: [RowNumber; 128],
  count: Int,
  end: Int,
) {
  require has_picks(words, print), count == set_bits(words, bit_count).size, count <= end <= 128
  require every i in 0..count { picks[i] == set_bits(words, bit_count)[i] }
  require every i in count..end { picks[i] == bit_count }
  claim are_picks_of(picks, end, print)

  prove every other: Fingerprint {
    count_listed(picks, other, end) == count_picked(print, other, bit_count)
  } by {
    listed_are_picked(print, words, picks, other, bit_count)
  }
}

// ---- The sum in one lane

spec fn sum_for(other: Fingerprint, picks: [RowNumber; 128], end: Int) -> Int {
  bit_count - count_light(other, bit_count) + 2 * count_listed(picks, other, end)
}

spec fn sum_of_eight(rows: [Row; bit_count + 1], picks: [RowNumber], lane: Int) -> Int {
  require picks.size == 8

  at(rows[picks[0]], lane)
    + at(rows[picks[1]], lane)
    + at(rows[picks[2]], lane)
    + at(rows[picks[3]], lane)
    + at(rows[picks[4]], lane)
    + at(rows[picks[5]], lane)
    + at(rows[picks[6]], lane)
    + at(rows[picks[7]], lane)
}

proof fn eight_more(
  other: Fingerprint,
  lane: Int,
  rows: [Row; bit_count + 1],
  counts: [Row; digit_count],
  picks: [RowNumber; 128],
  from: Int,
) {
  require is_laid_out(other, lane, rows, counts), 0 <= from <= 120
  claim count_listed(picks, other, from + 8)
    == count_listed(picks, other, from) + sum_of_eight(rows, picks[from..][..8], lane)
}

// The heart of it: how the picked rows give the number of areas that differ.
proof fn picked_tell_differences(print: Fingerprint, other: Fingerprint, end: Int) {
  require end >= 0

  spec (lights, others) = (count_light(print, end), count_light(other, end))
  spec picked = count_picked(print, other, end)
  claim picked <= others
  claim picked <= if picks_dark_rows(print) { end - lights } else { lights }
  claim distance.count_before(print, other, end)
    == if picks_dark_rows(print) {
      lights - others + 2 * picked
    } else {
      lights + others - 2 * picked
    }

  if end > 0 { picked_tell_differences(print, other, end - 1) }
}

proof fn sum_fits(other: Fingerprint, query: Query, end: Int) {
  require 0 <= end <= 16 * query.group_count
  claim sum_for(other, query.picks, end) <= 384

  picked_tell_differences(query.print, other, bit_count)
}

proof fn sum_tells_distance(other: Fingerprint, query: Query) {
  spec sum = sum_for(other, query.picks, 16 * query.group_count)
  claim (distance.plain_count(query.print, other) <= query.limit)
    == ((sum >= crossing_of(query.print, query.limit)) != picks_dark_rows(query.print))

  picked_tell_differences(query.print, other, bit_count)
  distance.count_is_a_count(query.print, other, bit_count)
}
