// Counts the bits in which fingerprints differ, for 32 pictures at a time.
import masks
import ./fingerprint { Fingerprint, Fingerprints, byte_count }

const lanes = 32
const half = byte_count / 2

// Fingerprints side by side: `block[i][lane]` is byte i of one of them. Each lane of a vector then
// adds up its own picture's distance, and nothing has to be summed across lanes.
type Block = [[u8; lanes]; byte_count]

spec fn differing_bits(a: u8, b: u8) -> Int {
  [0, 1, 2, 3, 4, 5, 6, 7].count(bit => has_bit(a, bit) != has_bit(b, bit))
}

// The plain count for one lane, over the bytes `from..end`.
spec fn plain_count(block: Block, lane: Int, print: Fingerprint, from: Int, end: Int) -> Int {
  require 0 <= lane < lanes, 0 <= from <= end <= byte_count

  if end == from { return 0 }
  plain_count(block, lane, print, from, end - 1)
    + differing_bits(block[end - 1][lane], print[end - 1])
}

inline fn byte_distance(a: u8, b: u8) -> u8 {
  claim result == differing_bits(a, b) and result <= 8

  u8((a ^ b).count_ones())
}

// A byte can't count to 256, so a fingerprint is counted in halves.
inline fn half_distances(block: Block, print: Fingerprint, from: Size) -> [u8; lanes] {
  require from <= half
  claim every k in 0..lanes { result[k] == plain_count(block, k, print, from, from + half) }

  var sums = [u8(0); lanes]
  for i in 0..half {
    invariant every k in 0..lanes {
      sums[k] <= 8 * i and sums[k] == plain_count(block, k, print, from, from + i)
    }

    for k in 0..lanes {
      sums[k] = sums[k] +% byte_distance(block[from + i][k], print[from + i])
    }
  }

  sums
}

// Returns the distance from `print` to each fingerprint in the block.
inline fn distances(block: Block, print: Fingerprint) -> [u16; lanes] {
  claim every k in 0..lanes {
    result[k]
      == plain_count(block, k, print, 0, half) + plain_count(block, k, print, half, byte_count)
  }

  (low, high) = (half_distances(block, print, 0), half_distances(block, print, half))
  var total = [u16(0); lanes]
  for k in 0..lanes { total[k] = u16(low[k]) + u16(high[k]) }
  total
}

pub type Index { blocks: List<Block>, pub readonly size: Size }

pub fn Index.new(prints: [Fingerprint]) -> Index {
  var blocks = List<Block>.filled(prints.size.ceil_div(lanes), [[u8(0); lanes]; byte_count])
  for position, print in prints {
    for i, byte in print { blocks[position / lanes][i][position % lanes] = byte }
  }

  Index { blocks, size: prints.size }
}

// The fingerprint at `position` in the index is close to the query's fingerprint number `query`.
pub data Close { position: Size, query: Size, distance: Int }

// Compares the fingerprints at positions `from..end` with each query, and returns the first pair
// within `limit` bits that `accepts` agrees to. Pairs are offered by position, and then by query.
pub simd fn Index.first_accepted(
  self,
  queries: Fingerprints,
  limit: u16,
  from: Size,
  end: Size,
  accepts: fn(Close) -> Bool,
) -> Close? {
  require end <= @size
  claim if result is some(close) { from <= close.position < end and accepts(close) }

  var counts = [[u16(0); lanes]; 8]
  for number in from / lanes..end.ceil_div(lanes) {
    var least = [u16.max_value(); lanes]
    for query in 0..8 {
      row = distances(@blocks[number], queries[query])
      for k in 0..lanes { least[k] = min(least[k], row[k]) }
      counts[query] = row
    }

    var near = u64(masks.bitmask_x32(k => least[k] <= limit))
    while near != 0 {
      lane = masks.first_set_bit(near)
      near = masks.clear_first_set_bit(near)
      position = number * lanes + lane
      if position < from or position >= end { continue }
      for query in 0..8 {
        close = Close { position, query, distance: counts[query][lane] }
        if close.distance <= limit and accepts(close) { return close }
      }
    }
  }

  none
}
