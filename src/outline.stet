// A quick way to tell apart pictures whose fingerprints are close, as any two landscapes' may be.
//
// No change of brightness turns a step up in lightness into a step down. So pictures whose steps
// often go opposite ways aren't copies, and needn't have the much slower second check.
import ./orientation { Orientation }
import ./thumbnail { Thumbnail }

const side = 8
const cells_across = thumbnail.side / side

// The lightness of 8 by 8 areas, row by row.
pub type Outline { levels: [u8; side * side] }

pub fn Outline.new(small: Thumbnail) -> Outline {
  var sums = [0; side * side]
  for y in 0..thumbnail.side {
    for x in 0..thumbnail.side {
      sums[y / cells_across * side + x / cells_across] += small.lightness(y * thumbnail.side + x)
    }
  }

  var levels = [u8(0); side * side]
  for area, sum in sums { levels[area] = u8(sum / (256 * cells_across * cells_across)) }
  Outline { levels }
}

// Whether at most a twentieth of the steps, by height, go the other way in the turned `original`.
pub fn Outline.agrees_with(self, original: Outline, way: Orientation) -> Bool {
  var turned = @levels
  for area in 0..side * side { turned[area] = original.levels[way.source_of(area, side)] }

  // Steps go across, from a row's end to the next one's start too, and down.
  var total = 0, opposed = 0
  for stride in [1, side] {
    for area in stride..side * side {
      mine = Int(@levels[area]) - Int(@levels[area - stride])
      theirs = Int(turned[area]) - Int(turned[area - stride])
      height = min(mine.abs(), theirs.abs())
      total += height
      opposed += height * Int(mine * theirs < 0)
    }
  }

  20 * opposed <= total
}
