// Counts the bits in which one fingerprint differs from 512 others at a time.
//
// The fingerprints lie side by side, one in each bit of a vector. So do their counts, with a vector
// for each binary digit, and so one instruction takes a step in all 512 sums.
part proofs/panel

import masks
import cpu/filters
import ./distance
import ./fingerprint { Fingerprint, bit_count, byte_count, is_light }

pub const lane_count = 512

// A bit for each lane.
pub type Row = [u64; 8]

pub spec fn is_set(words: [u64], bit: Int) -> Bool {
  0 <= bit < 64 * words.size and has_bit(words[bit / 64], bit % 64)
}

const zeros: Row = [0; 8]
const digit_count = 9

pub type Panel {
  pub readonly prints: ProofOnly<List<Fingerprint>>,
  rows: [Row; bit_count + 1],       // each bit of the fingerprints, and then a row of zeros
  dark_counts: [Row; digit_count],  // how many of a fingerprint's bits are 0, lowest digit first
  used: Row,
}
  claim @prints.size <= lane_count
  claim every lane in 0..lane_count { is_set(@used, lane) == (lane < @prints.size) }
  claim every lane, print in @prints { is_laid_out(print, lane, @rows, @dark_counts) }

fn light_count(print: Fingerprint) -> Int {
  claim result == count_light(print, bit_count)

  proof words_count_light(print)
  [0, 8, 16, 24].sum(at => print.load_le64(at).count_ones())
}

// As many fingerprints as a word has bits, with the same byte of each side by side.
data Block { bytes: [[u8; 64]; byte_count], darks: [u16; 64], used: u64 }

inline fn Block.new(prints: [Fingerprint]) -> Block {
  require prints.size <= 64
  claim every lane in 0..64 { has_bit(result.used, lane) == (lane < prints.size) }
  claim every lane, print in prints { is_in_block(print, lane, result.bytes, result.darks) }

  var bytes = [[u8(0); 64]; byte_count], darks = [u16(0); 64], used: u64 = 0
  for lane, print in prints {
    for i in 0..byte_count { bytes[i][lane] = print[i] }

    darks[lane] = u16(bit_count - light_count(print))
    used |= u64(1) << lane
  }

  Block { bytes, darks, used }
}

// Fills one word of each row.
inline fn Block.spread_bits(self, edit rows: [Row; bit_count + 1], word: Int) {
  require 0 <= word < 8
  claim has_same_other_words(rows, old rows, word) and rows[bit_count] == (old rows)[bit_count]
  claim every area in 0..bit_count { has_bits_of(rows[area][word], @bytes[area / 8], area % 8) }

  for i in 0..byte_count {
    for bit in 0..8 {
      invariant every area in 0..8 * i + bit {
        has_bits_of(rows[area][word], @bytes[area / 8], area % 8)
      }

      rows[8 * i + bit][word] = bits_of_bytes(@bytes[i], bit)
    }
  }
}

inline fn Block.spread_darks(self, edit counts: [Row; digit_count], word: Int) {
  require 0 <= word < 8
  claim has_same_other_words(counts, old counts, word)
  claim every digit in 0..digit_count { has_digits_of(counts[digit][word], @darks, digit) }

  for digit in 0..digit_count { counts[digit][word] = digits_of_counts(@darks, digit) }
}

inline fn bits_of_bytes(bytes: [u8; 64], bit: Int) -> u64 {
  require 0 <= bit < 8
  claim has_bits_of(result, bytes, bit)

  masks.bitmask_x64(lane => bytes[lane] & u8(1 << bit) != 0)
}

inline fn digits_of_counts(counts: [u16; 64], digit: Int) -> u64 {
  require 0 <= digit < digit_count
  claim has_digits_of(result, counts, digit)

  masks.bitmask_x64(lane => counts[lane] & u16(1 << digit) != 0)
}

pub simd fn Panel.new(prints: [Fingerprint]) -> Panel {
  require prints.size <= lane_count
  claim never panics
  claim result.prints == prints

  var rows = [zeros; bit_count + 1], dark_counts = [zeros; digit_count], used = zeros
  for word in 0..prints.size.ceil_div(64) {
    invariant every lane in 0..min(64 * word, prints.size) {
      is_laid_out(prints[lane], lane, rows, dark_counts)
    }

    spec (old_rows, old_counts) = (rows, dark_counts)
    block = Block(prints[64 * word..min(64 * word + 64, prints.size)])
    block.spread_bits(edit rows, word)
    block.spread_darks(edit dark_counts, word)
    used[word] = block.used
    prove every lane in 0..min(64 * word, prints.size) {
      is_laid_out(prints[lane], lane, rows, dark_counts)
    } by {
      stays_laid_out(prints[lane], lane, word, rows, dark_counts, old_rows, old_counts)
    }

    prove every lane in 64 * word..min(64 * word + 64, prints.size) {
      is_laid_out(prints[lane], lane, rows, dark_counts)
    } by {
      block_is_laid_out(prints[lane], lane, word, block, rows, dark_counts)
    }
  }

  Panel { prints: proof_only(prints), rows, dark_counts, used }
}

type RowNumber = u16 where it <= bit_count

// How many items past the end of its list `list_set_bits` may change.
pub const overrun = 32

// The numbers of the bits below `end` that are set, in order.
pub spec fn set_bits(words: [u64], end: Int) -> List<Int> {
  decreases end
  claim result.size <= max(end, 0)
  claim every bit in result { bit < end and is_set(words, bit) }
  claim every bit in 0..end { not is_set(words, bit) or result.has(bit) }

  if end <= 0 { return [] }
  if is_set(words, end - 1) {
    set_bits(words, end - 1) + [end - 1]
  } else {
    set_bits(words, end - 1)
  }
}

// Writes the numbers of the bits that are set, and returns how many there are.
pub inline fn list_set_bits<n>(words: [u64; n], edit numbers: [u16]) -> Int {
  proved require n <= 8 and set_bits(words, 64 * n).size + overrun <= numbers.size
  claim never panics
  claim result == set_bits(words, 64 * n).size and result <= numbers.size
  claim every i in 0..result { numbers[i] == set_bits(words, 64 * n)[i] }

  var count = 0
  for part in 0..2 * n {
    invariant count == set_bits(words, 32 * part).size and count <= numbers.size
    invariant every i in 0..count { numbers[i] == set_bits(words, 32 * part)[i] }

    proof set_bits_grow(words, 32 * part, 64 * n)
    var row = [u16(0); 32]
    for k in 0..32 { row[k] = u16(32 * part + k) }
    bits = (words[part / 2] >> (part % 2 * 32)) & 0xffff_ffff
    proof selects_set_bits(words, part, row, bits, 32)
    count = filters.append_selected_u16(row, bits, edit numbers, count)
  }

  count
}

// A fingerprint that's ready to be compared. Only the rows of its light areas have to be added up,
// or those of its dark ones if they're fewer. Take a lane's dark count, and add twice its ones in
// those rows. Its distance is then `lights + 256 - sum`, or for dark rows `lights - 256 + sum`.
pub type Query {
  pub readonly print: ProofOnly<Fingerprint>,
  pub readonly limit: ProofOnly<u8>,
  picks: [RowNumber; 128],  // padded with the row of zeros
  group_count: Int where 0 <= it <= 8,
  offset: [u64; digit_count],  // digits that make a sum carry when it crosses the limit
  inverts: u64,                // all ones if a carry means that the lane is too far
}
  claim are_picks_of(@picks, 16 * @group_count, @print)
  claim are_digits_of(@offset, 512 - crossing_of(@print, @limit))
  claim @inverts == all_or_none(picks_dark_rows(@print))

// The numbers of the `count` bits that are set, padded with that of the row of zeros.
inline fn pick_rows(words: [u64; 4]) -> ([RowNumber; 128], Int) {
  claim never panics
  proved require set_bits(words, bit_count).size <= 128
  claim result.1 == set_bits(words, bit_count).size
  claim every i in 0..result.1 { result.0[i] == set_bits(words, bit_count)[i] }
  claim every i in result.1..128 { result.0[i] == bit_count }

  var picks = [u16(0); 128 + overrun]
  count = list_set_bits(words, edit picks)
  picks[count..].fill(bit_count)
  var rows = [RowNumber(0); 128]
  for k in 0..128 { rows[k] = RowNumber(picks[k]) }
  (rows, count)
}

// Gives every lane the same number.
inline fn digits_of(number: Int) -> [u64; digit_count] {
  proved require 0 <= number < 512
  claim are_digits_of(result, number)

  var digits = [u64(0); digit_count]
  for digit in 0..digit_count {
    digits[digit] = if number & (1 << digit) != 0 { u64.max_value() } else { 0 }
  }

  digits
}

pub simd fn Query.new(print: Fingerprint, limit: u8) -> Query {
  claim never panics
  claim result.print == print and result.limit == limit

  lights = light_count(print)
  picks_dark = lights > bit_count / 2
  inverts = if picks_dark { u64.max_value() } else { 0 }
  var words = [u64(0); 4]
  for k in 0..4 { words[k] = print.load_le64(8 * k) ^ inverts }
  proof words_have_picks(print, words)
  proof few_are_picked(print, words, bit_count)
  (picks, count) = pick_rows(words)
  proof picks_are_complete(print, words, picks, count, 16 * count.ceil_div(16))
  crossing = if picks_dark { bit_count - lights + limit + 1 } else { bit_count + lights - limit }
  Query {
    print: proof_only(print),
    limit: proof_only(limit),
    picks,
    group_count: count.ceil_div(16),
    offset: digits_of((1 << digit_count) - crossing),
    inverts,
  }
}

// Adds three bits in each lane, and returns the sum's low digit and its carry.
inline fn add(a: Row, b: Row, c: Row) -> (Row, Row) {
  claim every lane in 0..lane_count {
    at(result.0, lane) + 2 * at(result.1, lane) == at(a, lane) + at(b, lane) + at(c, lane)
  } by {
    lanes_add(a, b, c, result.0, result.1, lane)
  }

  var low = zeros, carry = zeros
  for k in 0..8 {
    low[k] = a[k] ^ b[k] ^ c[k]
    carry[k] = (b[k] & c[k]) | ((b[k] ^ c[k]) & ~low[k])  // Without `a`, no input has to be copied.
  }

  (low, carry)
}

// Adds two bits to `digit` in each lane, and returns the carry.
inline fn add_to(edit digit: Row, a: Row, b: Row) -> Row {
  claim every lane in 0..lane_count {
    at(digit, lane) + 2 * at(result, lane) == at(old digit, lane) + at(a, lane) + at(b, lane)
  }

  (low, carry) = add(digit, a, b)
  digit = low
  carry
}

// Adds eight rows to the digits for ones and twos, and returns the two carries that are worth four.
inline fn add_eight(
  rows: [Row; bit_count + 1],
  picks: [RowNumber],
  edit ones: Row,
  edit twos: Row,
) -> (Row, Row) {
  require picks.size == 8
  claim every lane in 0..lane_count {
    at(ones, lane) + 2 * at(twos, lane) + 4 * (at(result.0, lane) + at(result.1, lane))
      == at(old ones, lane) + 2 * at(old twos, lane) + sum_of_eight(rows, picks, lane)
  }

  (a, a_carry) = add(rows[picks[0]], rows[picks[1]], rows[picks[2]])
  (b, b_carry) = add(rows[picks[3]], rows[picks[4]], rows[picks[5]])
  (c, c_carry) = add(a, rows[picks[6]], rows[picks[7]])
  (d, d_carry) = add(a_carry, b_carry, c_carry)
  (d_carry, add_to(edit twos, d, add_to(edit ones, b, c)))
}

// Adds four bits in each lane to a number of six digits.
inline fn add_four(edit digits: [Row; 6], a: Row, b: Row, c: Row, d: Row) {
  claim every lane in 0..lane_count {
    spec sum = six_digits(old digits, lane) + at(a, lane) + at(b, lane) + at(c, lane) + at(d, lane)
    six_digits(digits, lane) == sum or six_digits(digits, lane) == sum - 64
  }

  (e, e_carry) = add(a, b, c)
  var carry = add_to(edit digits[1], e_carry, add_to(edit digits[0], e, d))
  proof zeros_are_zero()
  carry = add_to(edit digits[2], carry, zeros)
  carry = add_to(edit digits[3], carry, zeros)
  carry = add_to(edit digits[4], carry, zeros)
  _ = add_to(edit digits[5], carry, zeros)
}

// Returns the lanes in which a sum of nine digits carries, when the offset is added to it.
inline fn carries(lowest: [Row; 3], higher: [Row; 6], offset: [u64; digit_count]) -> Row {
  claim every lane in 0..lane_count {
    spec low = at(lowest[0], lane) + 2 * at(lowest[1], lane) + 4 * at(lowest[2], lane)
    at(result, lane) == Int(low + 8 * six_digits(higher, lane) + number_in(offset, lane) >= 512)
  }

  proof zeros_are_zero()
  var carry = add(zeros, lowest[0], [offset[0]; 8]).1
  carry = add(carry, lowest[1], [offset[1]; 8]).1
  carry = add(carry, lowest[2], [offset[2]; 8]).1
  for digit in 0..6 { carry = add(carry, higher[digit], [offset[3 + digit]; 8]).1 }

  carry
}

// Returns the lanes whose fingerprints are within the query's limit.
pub inline fn Panel.near(self, query: Query) -> Row {
  // The vector code finds just the pairs that a plain count does.
  claim every lane in 0..lane_count {
    is_set(result, lane)
      == (lane < @prints.size and distance.plain_count(query.print, @prints[lane]) <= query.limit)
  }

  // Each row counts twice, so the lowest digit never changes.
  var ones = @dark_counts[1], twos = @dark_counts[2]
  var higher = [
    @dark_counts[3],
    @dark_counts[4],
    @dark_counts[5],
    @dark_counts[6],
    @dark_counts[7],
    @dark_counts[8],
  ]
  for group in 0..query.group_count {
    invariant every lane, print in @prints {
      sum_in(@dark_counts[0], ones, twos, higher, lane) == sum_for(print, query.picks, 16 * group)
    }

    spec (old_ones, old_twos, old_higher) = (ones, twos, higher)
    (a, b) = add_eight(@rows, query.picks[16 * group..][..8], edit ones, edit twos)
    (c, d) = add_eight(@rows, query.picks[16 * group + 8..][..8], edit ones, edit twos)
    add_four(edit higher, a, b, c, d)
    prove every lane, print in @prints {
      sum_in(@dark_counts[0], ones, twos, higher, lane)
        == sum_for(print, query.picks, 16 * group + 16)
    } by {
      eight_more(print, lane, @rows, @dark_counts, query.picks, 16 * group)
      eight_more(print, lane, @rows, @dark_counts, query.picks, 16 * group + 8)
      sum_fits(print, query, 16 * group + 16)
    }
  }

  crossed = carries([@dark_counts[0], ones, twos], higher, query.offset)
  var near = zeros
  for k in 0..8 { near[k] = (crossed[k] ^ query.inverts) & @used[k] }
  prove every lane in 0..lane_count {
    is_set(near, lane)
      == (lane < @prints.size and distance.plain_count(query.print, @prints[lane]) <= query.limit)
  } by {
    every_lane_has(query.offset, 512 - crossing_of(query.print, query.limit), lane)
    masks_lane(crossed, picks_dark_rows(query.print), @used, near, lane)
    if lane < @prints.size { sum_tells_distance(@prints[lane], query) }
  }

  near
}
