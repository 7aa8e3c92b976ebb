// Scores how much fine detail a picture has, to choose among copies of one size.
import ./netpbm { Layout }
import ./thumbnail { Thumbnail, sample_count }
import ./tone

// Adds up the squared differences between neighboring pixels, across and down. The sum is exact, so
// a picture and its turned copy tie.
pub type Meter { layout: Layout, row_above: List<u8> = [], energy: Int = 0 }

pub fn Meter.new(layout: Layout) -> Meter { Meter { layout } }

pub fn Meter.add_row(edit self, row: [u8]) {
  @energy += squared_differences(row[@layout.channels..], row[..row.size - @layout.channels])
  if not @row_above.is_empty() { @energy += squared_differences(row, @row_above) }
  @row_above.clear()
  @row_above.extend(row)
}

// This many squares fit in a u32, which is what lets the inner loop use narrow lanes.
const run_size = 1 << 16

simd fn squared_differences(a: [u8], b: [u8]) -> Int {
  require a.size == b.size

  var total = 0
  for start in 0..a.size by run_size {
    var sum: u32 = 0
    for i in start..min(start + run_size, a.size) {
      difference = u16(max(a[i], b[i]) - min(a[i], b[i]))
      sum = sum +% u32(difference * difference)
    }

    total += sum
  }

  total
}

// Brightening mustn't pass for sharpening, so the score is relative to the picture's contrast, and
// drops with the share of it that's burnt out.
pub fn Meter.score(self, small: Thumbnail) -> F64 {
  require small.contrast() > 0.0

  samples = @layout.row_samples() * @layout.height
  intact = F64(small.samples.count(level => level < tone.white)) / F64(sample_count)
  (F64(@energy) / F64(samples)).sqrt() / small.contrast() * intact
}
