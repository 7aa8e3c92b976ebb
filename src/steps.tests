import random
import ./canvas
import ./plane { Range }

// The shortcut is tried right at its limit, with cells that are as far apart as pixels.
test "the shortcut only passes blocks whose difference is faint" (seed: u16) {
  var rng = random.new(seed)
  (cell_side, apart, lift) = (1 + rng.below(2), 18 + rng.below(12), rng.below(41) - 20)
  side = (block_cells + 2 * margin) * cell_side
  drawn = canvas.scene(seed).resized(side, side)
  specks = canvas.noise(seed, side, side, 1)
  edited = drawn.repainted((x, y, color) => {
    drawn.at(x, y, color) + lift + apart * Int(specks.at(x / 2, y / 2, 0) < 30)
  })

  area = drawn.whole()
  view = View {
    mine: edited.plane(area),
    theirs: Range(area, area, area, part => drawn.plane(part)),
  }

  exposures = Exposures { mine: Exposure { gain: 1.0 }, theirs: Exposure { gain: 1.0 } }
  is_skipped = are_all_faint(view, area, exposures)
  expect is_skipped == (apart <= 23)
  expect not is_skipped
    or Tile(view, exposures, cell_side, false).difference(margin, margin) == :faint
}
