// One round of the search, and how a photo finds its first match there.
part of search

// The photos in `from..end`. The lineup and the roster hold those of them that may be keepers.
type Round { photos: [Photo], from: Size, end: Size, lineup: read Lineup, roster: Roster }
  claim @from <= @end <= @photos.size

// A seeker's first match, if it has one. `answers` is what the third check said on the way.
data Finding { first: Entry? = none, answers: Answers = Answers() }

// Whether a photo that's seeking should try the one at `other`.
inline fn is_eligible(statuses: [Status], at: Size, other: Size) -> Bool {
  :seeking(from) = statuses[at] else return false
  from <= other < at and statuses[other] is not :removed(_)
}

// Finds the best of the suspects that's eligible, is at least as large and deep as the photo at
// `at`, and passes the second and third checks. Being a suspect, it has passed the first.
inline fn Round.first_match(
  self,
  statuses: [Status],
  at: Size,
  suspects: [Entry],
  edit screen: Screen,
  third_check: ThirdCheck,
) -> Finding {
  proved require screen.is_for(@photos, @lineup), statuses.size == @photos.size
  proved require may_seek(@photos, at)
  proved require every entry in suspects {
    @lineup.has(@photos, entry.position) and entry.is_close_to(@photos, at)
  }

  claim screen.is_for(@photos, @lineup) and result.is_first_of(suspects, @photos, statuses, at)

  var finding = Finding {}, telltales = Telltales()
  for i, entry in suspects {
    invariant finding.is_first_of(suspects[..i], @photos, statuses, at)

    if finding.first is some(best) and best.order() < entry.order() { continue }
    if not is_eligible(statuses, at, entry.position) { continue }
    (duplicate, keeper) = (@photos[at].picture, @photos[entry.position].picture)
    if not keeper.is_as_large_and_deep_as(duplicate) { continue }
    if suspects.get(i + 2) is some(next) { screen.prefetch(@photos, @lineup, next) }
    if screen.passes(@photos, @lineup, at, entry)
        and duplicate.passes_second_check(keeper, entry.way)
        and finding.answers.ask(third_check, at, entry, edit telltales) {
      finding.first = entry
    }
  }

  finding
}

fn Round.search_batch(
  self,
  statuses: [Status],
  batch: [Size],
  third_check: ThirdCheck,
) -> List<Finding> {
  proved require @is_ready(), statuses.size == @photos.size, batch.size <= largest_batch
  proved require every at in batch { may_seek(@photos, at) }
  claim result.size == batch.size
  claim every i, at in batch { result[i].is_first_in(self, statuses, at) }

  var findings = List.filled(batch.size, Finding {}), screen = Screen(@lineup)
  suspects = @roster.suspects(@photos, batch)
  busy = positions(suspects, 0, batch.size, entries => not entries.is_empty())
  for n, i in busy {
    invariant every j, at in batch {
      if suspects[j].is_empty() or busy[..n].has(j) {
        findings[j].is_first_of(suspects[j], @photos, statuses, at)
      }
    }

    if busy.get(n + 1) is some(next) {
      @photos[batch[next]].picture.detail().thumbnail.prefetch()
      for entry in suspects[next].first_items(2) { screen.prefetch(@photos, @lineup, entry) }
    }

    findings[i] = @first_match(statuses, batch[i], suspects[i], edit screen, third_check)
  }

  findings
}

// Finds the first eligible match on the roster for each of `seekers`, on all cores.
fn Round.first_matches(
  self,
  statuses: [Status],
  seekers: [Size],
  third_check: ThirdCheck,
) -> List<Finding> {
  proved require @is_ready(), statuses.size == @photos.size
  proved require every at in seekers { may_seek(@photos, at) }
  claim result.size == seekers.size
  claim every i, at in seekers { result[i].is_first_in(self, statuses, at) }

  // A short list is cut finer, so that the cores finish together.
  size = (seekers.size / 64).clamp(2, largest_batch)
  batches = cores.map(List.filled_by(seekers.size.ceil_div(size), n => n), n => {
    @search_batch(statuses, seekers.chunk_up_to(n, size), third_check)
  })

  prove every i in 0..seekers.size { i % size < batches[i / size].size }

  List.filled_by(seekers.size, i => batches[i / size][i % size])
}
