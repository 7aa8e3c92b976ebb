// The number of bits in which two fingerprints differ.
part proofs/distance

import ./fingerprint { Fingerprint, bit_count, byte_count, is_light, is_light_when_turned }
import ./orientation { Orientation }

// Copies seldom differ in over 25 of the 256 bits, and unrelated pictures typically differ in 120.
pub const limit = 40

// Counts the differing bits one at a time.
pub spec fn plain_count(a: Fingerprint, b: Fingerprint) -> Int {
  range_list(0, bit_count).count(area => is_light(a, area) != is_light(b, area))
}

// The same, with `b` turned that way.
pub spec fn plain_count_turned(a: Fingerprint, b: Fingerprint, way: Orientation) -> Int {
  range_list(0, bit_count).count(area => is_light(a, area) != is_light_when_turned(b, way, area))
}

inline fn byte_distance(a: u8, b: u8) -> u8 {
  claim result == differing_bits(a, b, 8) and result <= 8

  u8((a ^ b).count_ones())
}

pub fn between(a: Fingerprint, b: Fingerprint) -> Int {
  claim result == plain_count(a, b)

  var total = 0
  for i in 0..byte_count {
    invariant total == count_before(a, b, 8 * i)

    proof one_more_byte(a, b, i, 8)
    total += byte_distance(a[i], b[i])
  }

  proof count_is_a_count(a, b, bit_count)
  total
}

pub fn after_turning(a: Fingerprint, b: Fingerprint, way: Orientation) -> Int {
  claim result == plain_count_turned(a, b, way)

  turned = fingerprint.all_ways(b)[Int(way)]
  proof turning_first(a, b, way, turned)
  between(a, turned)
}
