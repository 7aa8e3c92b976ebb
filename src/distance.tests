import random

fn plain_distance(a: Fingerprint, b: Fingerprint) -> Int {
  var count = 0
  for bit in 0..256 {
    if (a[bit / 8] >> (bit % 8)) & 1 != (b[bit / 8] >> (bit % 8)) & 1 { count += 1 }
  }

  count
}

// Sets up to 400 bits at random, so that distances of every size come up.
fn random_print(edit rng: random.Rng) -> Fingerprint {
  var print = [u8(0); byte_count]
  for _ in 0..rng.below(400) { print[rng.below(byte_count)] |= u8(1 << rng.below(8)) }
  print
}

fn Index.offers(self, queries: Fingerprints, limit: u16, from: Size, end: Size) -> List<Close> {
  var offered = List<Close>()
  _ = @first_accepted(queries, limit, from, end, close => {
    offered.push(close)
    false
  })

  offered
}

test "the pairs on offer are those that a plain count finds" (seed: u32, size: u8, limit: u8) {
  var rng = random.new(seed), queries = [[u8(0); byte_count]; 8]
  for edit query in queries { query = random_print(edit rng) }
  prints = List.filled_by(size % 100, _ => random_print(edit rng))
  end = rng.below(prints.size + 1)
  from = rng.below(end + 1)
  var expected = List<Close>()
  for position in from..end {
    for query, print in queries {
      distance = plain_distance(prints[position], print)
      if distance <= limit { expected.push(Close { position, query, distance }) }
    }
  }

  index = Index(prints)
  expect index.offers(queries, limit, from, end) == expected
  expect index.first_accepted(queries, limit, from, end, close => close.query == 3)
    == expected.first_where(close => close.query == 3)
}

test "every distance from 0 to 256 is counted, and the limit is inclusive" {
  var prints: List<Fingerprint> = [[0; byte_count]]
  for bit in 0..256 {
    prints.push(prints[bit])
    prints[bit + 1][bit / 8] |= u8(1 << (bit % 8))
  }

  limit = each(0, 31, 32, 255, 256)
  offers = Index(prints).offers([prints[0]; 8], u16(limit), 0, prints.size)
  expect offers.map(close => close.distance) == List.filled_by(8 * (limit + 1), i => i / 8)
}
