part of report

spec fn are_in_order(removals: [Removal]) -> Bool {
  every i in 1..removals.size { removals[i - 1].duplicate < removals[i].duplicate }
}

proof fn each_counts_once(photos: [Photo], removals: [Removal]) {
  require are_in_order(removals), every removal in removals { removal.duplicate < photos.size }
  claim listed_bytes(photos, removals) == freed_bytes(photos, removals)

  if removals.last() is some(last) {
    rest = removals[..removals.size - 1]
    each_counts_once(photos, rest)
    prove every i in 0..rest.size { rest[i].duplicate < last.duplicate }

    sum_differs_at(
      range_list(0, photos.size),
      last.duplicate,
      at => if is_removed(at, removals) { size_of(photos, at) } else { 0 },
      at => if is_removed(at, rest) { size_of(photos, at) } else { 0 },
    )
  }
}
