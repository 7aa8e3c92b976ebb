// Counts the bits in which one fingerprint differs from 512 others at a time.
//
// The fingerprints lie side by side, one in each bit of a vector. So do their counts, with a vector
// for each binary digit, and so one instruction takes a step in all 512 sums.
import masks
import cpu/filters
import ./fingerprint { Fingerprint, bit_count, byte_count }

pub const lane_count = 512

// A bit for each lane.
pub type Row = [u64; 8]

const zeros: Row = [0; 8]
const digit_count = 9

pub type Panel {
  rows: [Row; bit_count + 1],       // each bit of the fingerprints, and then a row of zeros
  dark_counts: [Row; digit_count],  // how many of a fingerprint's bits are 0, lowest digit first
  used: Row,
}

fn light_count(print: Fingerprint) -> Int {
  [0, 8, 16, 24].sum(at => print.load_le64(at).count_ones())
}

pub simd fn Panel.new(prints: [Fingerprint]) -> Panel {
  require prints.size <= lane_count

  var rows = [zeros; bit_count + 1], dark_counts = [zeros; digit_count], used = zeros
  for word in 0..prints.size.ceil_div(64) {
    some_prints = prints.chunk_up_to(word, 64)
    var bytes = [[u8(0); 64]; byte_count], darks = [u16(0); 64]
    for lane, print in some_prints {
      for i in 0..byte_count { bytes[i][lane] = print[i] }
      darks[lane] = u16(bit_count - light_count(print))
      used[word] |= u64(1) << lane
    }

    for i in 0..byte_count {
      for bit in 0..8 {
        rows[8 * i + bit][word] = masks.bitmask_x64(lane => bytes[i][lane] & u8(1 << bit) != 0)
      }
    }

    for digit in 0..digit_count {
      dark_counts[digit][word] = masks.bitmask_x64(lane => darks[lane] & u16(1 << digit) != 0)
    }
  }

  Panel { rows, dark_counts, used }
}

type RowNumber = u16 where it <= bit_count

// How many items past the end of its list `list_set_bits` may change.
pub const overrun = 32

// Writes the numbers of the bits that are set, and returns how many there are.
pub inline fn list_set_bits<n>(words: [u64; n], edit numbers: [u16]) -> Int {
  var count = 0
  for part in 0..2 * n {
    var row = [u16(0); 32]
    for k in 0..32 { row[k] = u16(32 * part + k) }
    bits = (words[part / 2] >> (part % 2 * 32)) & 0xffff_ffff
    count = filters.append_selected_u16(row, bits, edit numbers, count)
  }

  count
}

// A fingerprint that's ready to be compared. Only the rows of its light areas have to be added up,
// or those of its dark ones if they're fewer. Take a lane's dark count, and add twice its ones in
// those rows. Its distance is then `lights + 256 - sum`, or for dark rows `lights - 256 + sum`.
pub type Query {
  picks: [RowNumber; 128],  // padded with the row of zeros
  group_count: Int where 0 <= it <= 8,
  offset: [u64; digit_count],  // digits that make a sum carry when it crosses the limit
  inverts: u64,                // all ones if a carry means that the lane is too far
}

pub simd fn Query.new(print: Fingerprint, limit: u8) -> Query {
  lights = light_count(print)
  picks_dark = lights > bit_count / 2
  inverts = if picks_dark { u64.max_value() } else { 0 }
  var words = [u64(0); 4], picks = [u16(0); 128 + overrun]
  for k in 0..4 { words[k] = print.load_le64(8 * k) ^ inverts }
  count = list_set_bits(words, edit picks)
  picks[count..][..16].fill(bit_count)

  crossing = if picks_dark { bit_count - lights + limit + 1 } else { bit_count + lights - limit }
  var offset = [u64(0); digit_count]
  for digit in 0..digit_count {
    is_set = ((1 << digit_count) - crossing) & (1 << digit) != 0
    offset[digit] = if is_set { u64.max_value() } else { 0 }
  }

  var rows = [RowNumber(0); 128]
  for k in 0..128 { rows[k] = RowNumber(picks[k]) }
  Query { picks: rows, group_count: count.ceil_div(16), offset, inverts }
}

// Adds three bits in each lane, and returns the sum's low digit and its carry.
inline fn add(a: Row, b: Row, c: Row) -> (Row, Row) {
  var low = zeros, carry = zeros
  for k in 0..8 {
    low[k] = a[k] ^ b[k] ^ c[k]
    carry[k] = (b[k] & c[k]) | ((b[k] ^ c[k]) & ~low[k])  // Without `a`, no input has to be copied.
  }

  (low, carry)
}

// Adds two bits to `digit` in each lane, and returns the carry.
inline fn add_to(edit digit: Row, a: Row, b: Row) -> Row {
  (low, carry) = add(digit, a, b)
  digit = low
  carry
}

// Adds eight rows to the digits for ones and twos, and returns the two carries that are worth four.
inline fn Panel.add_eight(self, picks: [RowNumber], edit ones: Row, edit twos: Row) -> (Row, Row) {
  require picks.size == 8

  (a, a_carry) = add(@rows[picks[0]], @rows[picks[1]], @rows[picks[2]])
  (b, b_carry) = add(@rows[picks[3]], @rows[picks[4]], @rows[picks[5]])
  (c, c_carry) = add(a, @rows[picks[6]], @rows[picks[7]])
  (d, d_carry) = add(a_carry, b_carry, c_carry)
  (d_carry, add_to(edit twos, d, add_to(edit ones, b, c)))
}

// Returns the lanes whose fingerprints are within the query's limit.
pub inline fn Panel.near(self, query: Query) -> Row {
  // Each row counts twice, so the lowest digit never changes.
  var ones = @dark_counts[1], twos = @dark_counts[2]
  var higher = [
    @dark_counts[3],
    @dark_counts[4],
    @dark_counts[5],
    @dark_counts[6],
    @dark_counts[7],
    @dark_counts[8],
  ]
  for group in 0..query.group_count {
    (a, b) = @add_eight(query.picks[16 * group..][..8], edit ones, edit twos)
    (c, d) = @add_eight(query.picks[16 * group + 8..][..8], edit ones, edit twos)
    (e, e_carry) = add(a, b, c)
    var carry = add_to(edit higher[1], e_carry, add_to(edit higher[0], e, d))
    for digit in 2..6 { carry = add_to(edit higher[digit], carry, zeros) }
  }

  var near = add(zeros, @dark_counts[0], [query.offset[0]; 8]).1
  near = add(near, ones, [query.offset[1]; 8]).1
  near = add(near, twos, [query.offset[2]; 8]).1
  for digit in 0..6 {
    near = add(near, higher[digit], [query.offset[3 + digit]; 8]).1
  }

  for k in 0..8 { near[k] = (near[k] ^ query.inverts) & @used[k] }
  near
}
