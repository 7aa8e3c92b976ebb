import random
import ./canvas
import ./plain

test "it agrees with the plain rule" (seed: u16) {
  var rng = random.new(seed)
  keeper = canvas.scene(seed).resized(320, 240)
  edited = keeper.edited(edit rng).edited(edit rng)
  if edited.picture().look is :blank(_) { return }
  (mine, theirs) = (edited.study(), keeper.study())
  expect agrees(mine, theirs) == plain.textures_agree(
    mine.small.samples.map(level => Int(level)),
    theirs.small.samples.map(level => Int(level)),
    likeness.resize_drift(mine, theirs),
  )
}

test "a faint mark that only the duplicate has counts wherever it is" {
  (left, top) = (each(0, 7, 8, 30), each(8, 15, 16, 30))
  blank = canvas.draw(32, 32, 1, (_, y, _) => if y < 4 { 20 } else { 200 })
  marked = blank.with_toned_box(left, top, 2, 2, level => level - 16)
  expect not agrees(marked.study(), blank.study())
}

test "only the duplicate may have lost its detail to white" {
  photo = canvas.scene(1).resized(384, 288)
  washed_out = photo.toned(level => level + 125)
  expect agrees(washed_out.study(), photo.study()) and not agrees(photo.study(), washed_out.study())
}
