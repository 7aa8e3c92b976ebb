// The number of bits in which two fingerprints differ.
import ./fingerprint { Fingerprint, byte_count }

// Copies seldom differ in over 25 of the 256 bits, and unrelated pictures typically differ in 120.
pub const limit = 40

spec fn differing_bits(a: u8, b: u8) -> Int {
  [0, 1, 2, 3, 4, 5, 6, 7].count(bit => has_bit(a, bit) != has_bit(b, bit))
}

// The plain count over the first `end` bytes.
spec fn plain_count(a: Fingerprint, b: Fingerprint, end: Int) -> Int {
  require 0 <= end <= byte_count

  if end == 0 {
    0
  } else {
    plain_count(a, b, end - 1) + differing_bits(a[end - 1], b[end - 1])
  }
}

inline fn byte_distance(a: u8, b: u8) -> u8 {
  claim result == differing_bits(a, b) and result <= 8

  u8((a ^ b).count_ones())
}

pub fn between(a: Fingerprint, b: Fingerprint) -> Int {
  claim result == plain_count(a, b, byte_count)

  var total = 0
  for i in 0..byte_count { total += byte_distance(a[i], b[i]) }

  total
}
