// Scores how much fine detail a picture has, to choose among copies of one size.
import ./netpbm { Layout }
import ./thumbnail { Thumbnail, sample_count }

// Adds up the squared differences between neighboring pixels, across and down. The sum is exact, so
// a picture and its turned copy tie.
pub type Meter { layout: Layout, row_above: List<u8> = [], energy: Int = 0 }

pub fn Meter.new(layout: Layout) -> Meter { Meter { layout } }

pub fn Meter.add_row(edit self, row: [u8]) {
  require row.size == @layout.row_samples()

  @energy += squared_differences(row[@layout.channels..], row[..row.size - @layout.channels])
  if not @row_above.is_empty() { @energy += squared_differences(row, @row_above) }
  @row_above.clear()
  @row_above.extend(row)
}

// This many squares fit in a u32, which is what lets the inner loop use narrow lanes.
const run_size = 1 << 16

simd fn squared_differences(a: [u8], b: [u8]) -> Int {
  require a.size == b.size

  var total = 0
  for start in 0..a.size by run_size {
    var sum: u32 = 0
    for i in start..min(start + run_size, a.size) {
      difference = u16(max(a[i], b[i]) - min(a[i], b[i]))
      sum = sum +% u32(difference * difference)
    }

    total += sum
  }

  total
}

// A change of brightness mustn't pass for sharpening, so the score is relative to the picture's
// contrast. It drops by up to half as detail is lost to black or white, and it leans a little
// toward the darker picture, so that an original comes ahead of its brightened copy.
pub fn Meter.score(self, small: Thumbnail) -> Int {
  require small.contrast() > 0.0

  detail = (F64(@energy) / F64(@layout.row_samples() * @layout.height)).sqrt()
  clipped_share = F64(small.clipped_samples()) / F64(sample_count)
  mean_level = F64(small.total()) / F64(sample_count)
  score = detail / small.contrast() / (1.0 + clipped_share) / mean_level.pow(0.1)
  (score * 1e9).to_int() else panic("a picture with contrast has a finite score")
}
