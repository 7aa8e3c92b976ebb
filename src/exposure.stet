// Brings a duplicate and its keeper to the same contrast, going by their thumbnails.
import ./thumbnail { Thumbnail, cell_count }

pub data Exposure { black: u8 = 0, white: u8 = 255, gain: F32 }

pub inline fn Exposure.apply(self, level: u8) -> F32 {
  F32(min(max(level, @black), @white)) * @gain
}

// Both get the higher of their contrasts. The keeper is also clipped as the change of brightness
// would have clipped it, since only the duplicate may have lost detail to black or white.
pub data Exposures { mine: Exposure, theirs: Exposure }

fn mean(small: Thumbnail) -> F64 {
  F64(small.lightness().sum(cell => Int(cell))) / F64(256 * cell_count)
}

// Neither may be nearly blank.
pub fn Exposures.new(mine: Thumbnail, theirs: Thumbnail) -> Exposures {
  gain = mine.contrast() / theirs.contrast()
  black = mean(theirs) - mean(mine) / gain
  Exposures {
    mine: Exposure { gain: F32(max(1.0 / gain, 1.0)) },
    theirs: Exposure {
      black: u8(black.round().to_int_clamped(0, 255)),
      white: u8((black + 255.0 / gain).round().to_int_clamped(0, 255)),
      gain: F32(max(gain, 1.0)),
    },
  }
}
