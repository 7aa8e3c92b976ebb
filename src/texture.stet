// Whether two thumbnails have the same detail in each of their patches.
//
// The brightness curve can't tell. It's judged by the whole picture's contrast, so a dark border
// would excuse a different page of text, and it can explain an object away by flattening its
// levels. But any change of brightness leaves each step between two cells going the same way, and
// roughly in proportion.
import cpu/simd512
import ./likeness { Study }
import ./thumbnail { row_samples, side }
import ./tone

const patch_side = 8
const patch_row = 3 * patch_side

// Each sample has a step across and a step down. Those that would leave the picture count as flat.
const patch_steps = 2 * patch_side * patch_row

// A change of gamma may make a step this many times taller or lower than the contrast would.
const max_stretch: F32 = 4.0

// What may be left unmatched in a patch: in levels, and as a share of the height of its steps.
const noise = 0.75
const max_unmatched = 0.1

// A row of cells in both thumbnails, with the height of the edges that they share.
data Row { mine: [u8; row_samples], theirs: [u8; row_samples], edges: [u8; row_samples] }

simd fn Row.new(mine: Study, theirs: Study, y: Size) -> Row {
  require y < side

  var row = Row { mine: [0; row_samples], theirs: [0; row_samples], edges: [0; row_samples] }
  for x in 0..row_samples {
    i = y * row_samples + x
    (row.mine[x], row.theirs[x]) = (mine.small.samples[i], theirs.small.samples[i])
    row.edges[x] = min(mine.edges[i], theirs.edges[i])
  }

  row
}

// Each cell's neighbor on the right. The last is its own.
fn Row.neighbors(self) -> Row {
  var next = self
  next.mine[..row_samples - 3].copy_from(@mine[3..])
  next.theirs[..row_samples - 3].copy_from(@theirs[3..])
  next.edges[..row_samples - 3].copy_from(@edges[3..])
  next
}

// Sums of squares, for each column of samples in a band of patches.
data Band { unmatched: [F32; row_samples], heights: [F32; row_samples] }

// Adds the step from each sample of one row to the same one of another. `gain` is how many times
// the keeper's contrast the duplicate has.
simd fn Band.add(edit self, from: Row, to: Row, gain: F32, drift: F32) {
  simd512.enable()

  for block in 0..row_samples / 16 {
    for k in 0..16 {
      x = 16 * block + k
      (start, end) = (i32(from.mine[x]), i32(to.mine[x]))
      step = F32(end - start)
      expected = (F32(to.theirs[x]) - F32(from.theirs[x])) * gain

      // The duplicate may have lost a step to black or white. The keeper may not.
      is_lost = (min(start, end) <= tone.black) | (max(start, end) >= tone.white)
      gentlest = if is_lost { 0.0 } else { expected * (1.0 / max_stretch) }
      steepest = expected * max_stretch
      miss = max(min(gentlest, steepest) - step, step - max(gentlest, steepest))
      unmatched = max(miss - drift * F32(max(from.edges[x], to.edges[x])), 0.0)
      @unmatched[x] += unmatched * unmatched
      @heights[x] += step * step
    }
  }
}

fn typical(squares: [F32]) -> F64 { (F64(squares.sum()) / F64(patch_steps)).sqrt() }

// Whether each patch of the duplicate, `mine`, shows just what the keeper does there.
pub fn agrees(mine: Study, theirs: Study) -> Bool {
  claim never panics
  claim terminates

  gain = F32(mine.small.contrast() / theirs.small.contrast())
  drift = F32(likeness.resize_drift(mine, theirs))
  var row = Row(mine, theirs, 0)
  for top in 0..side by patch_side {
    var band = Band { unmatched: [0.0; row_samples], heights: [0.0; row_samples] }
    for y in top..top + patch_side {
      below = Row(mine, theirs, min(y + 1, side - 1))
      band.add(row, row.neighbors(), gain, drift)
      band.add(row, below, gain, drift)
      row = below
    }

    for patch in 0..side / patch_side {
      limit = noise + max_unmatched * typical(band.heights.chunk(patch, patch_row))
      if typical(band.unmatched.chunk(patch, patch_row)) > limit { return false }
    }
  }

  true
}
