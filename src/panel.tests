import random
import ./distance

fn plain_distance(a: Fingerprint, b: Fingerprint) -> Int {
  var count = 0
  for bit in 0..256 {
    if (a[bit / 8] >> (bit % 8)) & 1 != (b[bit / 8] >> (bit % 8)) & 1 { count += 1 }
  }

  count
}

// Sets up to 400 bits at random, so that distances of every size come up.
fn random_print(edit rng: random.Rng) -> Fingerprint {
  var print = [u8(0); byte_count]
  for _ in 0..rng.below(400) { print[rng.below(byte_count)] |= u8(1 << rng.below(8)) }
  print
}

fn near_lanes(prints: [Fingerprint], print: Fingerprint, limit: u8) -> List<Bool> {
  near = Panel(prints).near(Query(print, limit))
  List.filled_by(lane_count, lane => (near[lane / 64] >> (lane % 64)) & 1 == 1)
}

test "the near lanes are those that a plain count finds" (seed: u32, size: u16, limit: u8) {
  var rng = random.new(seed)
  print = random_print(edit rng)
  prints = List.filled_by(size % (lane_count + 1), _ => random_print(edit rng))
  counts = prints.map(other => plain_distance(other, print))
  expect prints.map(other => distance.between(other, print)) == counts
  expect near_lanes(prints, print, limit)
    == List.filled_by(lane_count, lane => lane < counts.size and counts[lane] <= limit)
}

test "every distance from 0 to 256 is counted, and the limit is inclusive" {
  var prints: List<Fingerprint> = [[0; byte_count]]
  for bit in 0..256 {
    prints.push(prints[bit])
    prints[bit + 1][bit / 8] |= u8(1 << (bit % 8))
  }

  (lights, limit) = (each(0, 1, 127, 128, 129, 256), each(0, 31, 32, 40, 255))
  expect near_lanes(prints, prints[lights], u8(limit))
    == List.filled_by(lane_count, lane => lane <= 256 and (lane - lights).abs() <= limit)
}
