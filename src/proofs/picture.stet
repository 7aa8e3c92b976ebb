part of picture

proof fn band_misses_one_side(cells: [u16], dark: Int, light: Int, darkest: Int) {
  spec inside = count_between(cells, darkest, darkest + 12)

  require light >= dark + 12

  claim if dark < darkest {
    inside + cells.count(cell => cell / 256 <= dark) <= cells.size
  }

  claim if dark >= darkest {
    inside + cells.count(cell => cell / 256 >= light) <= cells.size
  }
}

proof fn levels_join(cells: [u16], from: Int, middle: Int, end: Int) {
  require from <= middle <= end
  claim count_between(cells, from, end)
    == count_between(cells, from, middle) + count_between(cells, middle, end)
}

proof fn counts_add_up(cells: [u16], counts: [Int], from: Int, end: Int) {
  require 0 <= from <= end <= counts.size
  require every level in 0..counts.size { counts[level] == count_between(cells, level, level + 1) }
  claim counts[from..end].sum() == count_between(cells, from, end)

  if from < end {
    counts_add_up(cells, counts, from, end - 1)
    levels_join(cells, from, end - 1, end)
  }
}
