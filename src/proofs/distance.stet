part of distance

pub spec fn count_before(a: Fingerprint, b: Fingerprint, end: Int) -> Int {
  decreases end

  if end <= 0 { return 0 }
  count_before(a, b, end - 1) + Int(is_light(a, end - 1) != is_light(b, end - 1))
}

spec fn differing_bits(a: u8, b: u8, end: Int) -> Int {
  decreases end

  if end <= 0 { return 0 }
  differing_bits(a, b, end - 1) + Int(has_bit(a, end - 1) != has_bit(b, end - 1))
}

proof fn one_more_byte(a: Fingerprint, b: Fingerprint, at: Int, bits: Int) {
  require 0 <= at < byte_count, 0 <= bits <= 8
  claim count_before(a, b, 8 * at + bits)
    == count_before(a, b, 8 * at) + differing_bits(a[at], b[at], bits)

  if bits > 0 { one_more_byte(a, b, at, bits - 1) }
}

pub proof fn count_is_a_count(a: Fingerprint, b: Fingerprint, end: Int) {
  require end >= 0
  claim count_before(a, b, end)
    == range_list(0, end).count(area => is_light(a, area) != is_light(b, area))
}

pub proof fn turning_first(a: Fingerprint, b: Fingerprint, way: Orientation, turned: Fingerprint) {
  require fingerprint.is_turned(turned, b, way)
  claim plain_count(a, turned) == plain_count_turned(a, b, way)
}
