part of picture

proof fn counts_add_up(cells: [u16], counts: [Int], from: Int, end: Int) {
  require 0 <= from <= end <= counts.size
  require every level in 0..counts.size { counts[level] == count_between(cells, level, level + 1) }
  claim counts[from..end].sum() == count_between(cells, from, end)

  if from < end { counts_add_up(cells, counts, from, end - 1) }
}
