// One round of the search, and how a photo finds its first match there.
part of search

// The photos in `from..end`. The lineup and the roster hold those of them that may be keepers.
type Round { photos: [Photo], from: Size, end: Size, lineup: read Lineup, roster: Roster }
  claim @from <= @end <= @photos.size and is_ready(@photos, @lineup, @roster)

// Whether a photo that's seeking should try the one at `other`.
inline fn is_eligible(statuses: [Status], at: Size, other: Size) -> Bool {
  :seeking(from) = statuses[at] else return false
  from <= other < at and statuses[other] is not :removed(_)
}

// Finds the best of the suspects that's eligible, that the photo at `at` is a copy of, and that's
// at least as large and deep.
inline fn Round.first_match(
  self,
  statuses: [Status],
  edit screen: Screen,
  at: Size,
  suspects: [Entry],
  edit answers: Answers,
  third_check: ThirdCheck,
) -> Entry? {
  proved require screen.is_for(@photos, @lineup), statuses.size == @photos.size
  proved require may_seek(@photos, at)
  proved require every entry in suspects {
    @lineup.has(@photos, entry.position) and entry.is_close_to(@photos, at)
  }

  claim answers.includes(old answers)
  claim screen.is_for(@photos, @lineup)
    and is_first_of(result, suspects, @photos, answers, statuses, at)

  var first: Entry? = none, telltales = Telltales()
  for i, entry in suspects {
    invariant screen.is_for(@photos, @lineup)
      and is_first_of(first, suspects[..i], @photos, answers, statuses, at)

    if first is some(best) and best.order() < entry.order() { continue }
    if not is_eligible(statuses, at, entry.position) { continue }
    if not @photos[entry.position].picture.is_as_large_and_deep_as(@photos[at].picture) { continue }
    if suspects.get(i + 2) is some(next) { screen.prefetch(@photos, @lineup, next) }
    if screen.passes(@photos, @lineup, at, entry)
        and @photos[at].picture.passes_second_check(@photos[entry.position].picture, entry.way)
        and answers.ask(at, entry, edit telltales, third_check) {
      first = entry
    }
  }

  first
}

fn Round.search_batch(
  self,
  statuses: [Status],
  batch: [Size],
  third_check: ThirdCheck,
) -> (List<Entry?>, Answers) {
  proved require statuses.size == @photos.size
  proved require batch.size <= largest_batch, every at in batch { may_seek(@photos, at) }
  claim result.0.size == batch.size
  claim every i, at in batch {
    is_first_on(result.0[i], @roster, @photos, result.1, statuses, at)
  }

  var found = List<Entry?>.filled(batch.size, none), screen = Screen(@lineup), answers = Answers()
  suspects = @roster.suspects(@photos, batch)
  busy = positions(suspects, 0, batch.size, entries => not entries.is_empty())
  for n, i in busy {
    invariant every j, at in batch {
      if suspects[j].is_empty() or busy[..n].has(j) {
        is_first_of(found[j], suspects[j], @photos, answers, statuses, at)
      }
    }

    if busy.get(n + 1) is some(next) {
      @photos[batch[next]].picture.detail().thumbnail.prefetch()
      for entry in suspects[next].first_items(2) { screen.prefetch(@photos, @lineup, entry) }
    }

    found[i] = @first_match(statuses, edit screen, batch[i], suspects[i], edit answers, third_check)
  }

  (found, answers)
}

// Finds the first eligible match on the roster for each of `seekers`.
fn Round.first_matches(
  self,
  statuses: [Status],
  seekers: [Size],
  edit answers: Answers,
  third_check: ThirdCheck,
) -> List<Entry?> {
  proved require statuses.size == @photos.size
  proved require every at in seekers { may_seek(@photos, at) }
  claim result.size == seekers.size and answers.includes(old answers)
  claim every i, at in seekers {
    is_first_on(result[i], @roster, @photos, answers, statuses, at)
  }

  // A short list is cut finer, so that the cores finish together.
  size = (seekers.size / 64).clamp(2, largest_batch)
  batches = cores.map(List.filled_by(seekers.size.ceil_div(size), n => n), n => {
    @search_batch(statuses, seekers.chunk_up_to(n, size), third_check)
  })

  for n, batch in batches {
    invariant answers.includes(old answers)
    invariant every done in 0..n { answers.includes(batches[done].1) }

    answers.add_all(batch.1)
  }

  prove every i, at in seekers {
    is_first_on(batches[i / size].0[i % size], @roster, @photos, answers, statuses, at)
  } by {
    prove seekers.chunk_up_to(i / size, size)[i % size] == at
    prove is_first_on(
      batches[i / size].0[i % size],
      @roster,
      @photos,
      batches[i / size].1,
      statuses,
      at,
    )
  }

  List.filled_by(seekers.size, i => batches[i / size].0[i % size])
}
