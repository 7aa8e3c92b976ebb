import ./canvas
import ./thumbnail { sample_count }

test "the highs and edges are those of the cells around" (seed: u16) {
  picture = canvas.noise(seed, side, side, 3)
  tops = highs(picture.thumbnail())
  var edges = [u8(0); sample_count]
  find_edges(picture.thumbnail(), edit edges)
  for i in [0, 95, 96, seed % sample_count, sample_count - 1] {
    (x, y) = (i / 3 % side, i / row_samples)
    around = List.filled_by(9, k => {
      picture.at((x + k % 3 - 1).clamp(0, side - 1), (y + k / 3 - 1).clamp(0, side - 1), i % 3)
    })

    expect around.min() == Int(tops[i] - edges[i]) and around.max() == Int(tops[i])
  }
}
