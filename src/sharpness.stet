// Scores how much fine detail a picture has, to choose among copies of one size.
import cpu/simd512
import ./netpbm { Layout }
import ./thumbnail { Thumbnail, sample_count }

// Adds up the squared differences between neighboring pixels, across and down. The sum is exact, so
// a picture and its turned copy tie.
pub type Meter { layout: Layout, row_above: List<u8> = [], energy: Int = 0 }

pub fn Meter.new(layout: Layout) -> Meter { Meter { layout } }

// Takes all the rows as one long run, and then takes back the steps from each row to the next.
pub fn Meter.add_rows(edit self, samples: [u8]) {
  require samples.size % @layout.row_samples() == 0, not samples.is_empty()

  (channels, row_size) = (@layout.channels, @layout.row_samples())
  @energy += squared_differences(samples[channels..], samples[..samples.size - channels])
  for start in row_size..samples.size by row_size {
    for i in start..start + channels {
      step = Int(samples[i]) - samples[i - channels]
      @energy -= step * step
    }
  }

  @energy += squared_differences(samples[row_size..], samples[..samples.size - row_size])
  if not @row_above.is_empty() {
    @energy += squared_differences(samples[..row_size], @row_above)
  }

  @row_above.clear()
  @row_above.extend(samples[samples.size - row_size..])
}

// This many squares fit in an i32, which is what lets the inner loop use narrow lanes.
const run_size = 1 << 15

simd fn squared_differences(a: [u8], b: [u8]) -> Int {
  require a.size == b.size

  simd512.enable()
  var total = 0
  for start in 0..a.size by run_size {
    var sum: i32 = 0
    for i in start..min(start + run_size, a.size) {
      // This is what lets the sum go without a guard.
      invariant 0 <= sum <= 255 * 255 * (i - start)

      difference = i32(i16(a[i]) - i16(b[i]))
      sum = sum + difference * difference
    }

    total += sum
  }

  total
}

// A change of brightness mustn't pass for sharpening, so the score is relative to the picture's
// contrast. It leans toward the picture with less black and white, and toward the darker one, so
// that a picture comes ahead of its brightened copy. But it mustn't lean far enough to outweigh a
// blur, since the black or white may be a backdrop that was always there.
pub fn Meter.score(self, small: Thumbnail) -> Int {
  detail = (F64(@energy) / F64(@layout.row_samples() * @layout.height)).sqrt()
  clipped_share = F64(small.clipped().total()) / F64(sample_count)
  mean_level = F64(small.total()) / F64(sample_count)
  score = detail / small.contrast() / (1.0 + min(clipped_share, 0.2)) / mean_level.pow(0.15)
  (score * 1e9).to_int() else panic("a picture with contrast has a finite score")
}
