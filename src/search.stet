// Goes down the ranked photos, and finds the best kept one that each is a copy of.
//
// It works in rounds. A round's photos are settled among themselves, and then all the later ones
// are compared with those that it kept. So nothing is compared with a photo that was removed in an
// earlier round, and only one round at a time has to be laid out for comparing.
//
// `third_check` is the third check. It reads files, so it's only asked about pairs that pass the
// other two.
must only panic explicitly

part proofs/search

import cores
import ./answers { Answers }
import ./closeup { Telltales }
import ./netpbm { Layout }
import ./picture { Digest, Photo, is_detailed }
import ./roster { Entry, Roster, largest_batch }
import ./screen { Lineup, Screen, is_findable }

pub type RoundSize = Size where it > 0
pub const round_size = 2048

// What's known of one photo. The last two are final.
pub type Status =
  | seeking(Size)    // it has no match among the kept photos above this position
  | in_doubt(Entry)  // it matches this entry, which may yet be removed
  | removed(Entry)
  | kept

// The positions in `from..end` whose items pass a test.
inline fn positions<T>(items: [T], from: Size, end: Size, passes: fn(T) -> Bool) -> List<Size> {
  require from <= end <= items.size
  claim every at in result { from <= at < end and passes(items[at]) }
  claim every at in from..end { not passes(items[at]) or result.has(at) }
  claim every j in 0..result.size {
    every i in 0..j { result[i] < result[j] }
  }

  var found = List<Size>()
  for at in from..end {
    if passes(items[at]) { found.push(at) }
  }

  found
}

// Whether a photo that's seeking should try the one at `other`.
inline fn is_eligible(statuses: [Status], at: Size, other: Size) -> Bool {
  :seeking(from) = statuses[at] else return false
  from <= other < at and statuses[other] is not :removed(_)
}

// Finds the best of the suspects that's eligible, that the photo at `at` is a copy of, and that's
// at least as large and deep.
inline fn first_match(
  photos: [Photo],
  statuses: [Status],
  lineup: Lineup,
  edit screen: Screen,
  at: Size,
  suspects: [Entry],
  edit answers: Answers,
  third_check: concurrent fn(Size, Entry, edit Telltales) -> Bool,
) -> Entry? {
  proved require screen.is_for(photos, lineup), statuses.size == photos.size
  proved require may_seek(photos, at)
  proved require every entry in suspects {
    lineup.has(photos, entry.position) and entry.is_close_to(photos, at)
  }

  claim answers.includes(old answers)
  claim screen.is_for(photos, lineup)
    and is_first_of(result, suspects, photos, answers, statuses, at)

  var first: Entry? = none, telltales = Telltales()
  for i, entry in suspects {
    invariant screen.is_for(photos, lineup)
      and is_first_of(first, suspects[..i], photos, answers, statuses, at)

    if first is some(best) and best.order() < entry.order() { continue }
    if not is_eligible(statuses, at, entry.position) { continue }
    if not photos[entry.position].picture.is_as_large_and_deep_as(photos[at].picture) { continue }
    if suspects.get(i + 2) is some(next) { screen.prefetch(photos, lineup, next) }
    if screen.passes(photos, lineup, at, entry)
        and photos[at].picture.passes_second_check(photos[entry.position].picture, entry.way)
        and answers.ask(at, entry, edit telltales, third_check) {
      first = entry
    }
  }

  first
}

fn search_batch(
  photos: [Photo],
  statuses: [Status],
  lineup: Lineup,
  roster: Roster,
  batch: [Size],
  third_check: concurrent fn(Size, Entry, edit Telltales) -> Bool,
) -> (List<Entry?>, Answers) {
  proved require is_ready(photos, lineup, roster), statuses.size == photos.size
  proved require batch.size <= largest_batch, every at in batch { may_seek(photos, at) }
  claim result.0.size == batch.size
  claim every i, at in batch {
    is_first_on(result.0[i], roster, photos, result.1, statuses, at)
  }

  var found = List<Entry?>.filled(batch.size, none), screen = Screen(lineup), answers = Answers()
  suspects = roster.suspects(photos, batch)
  busy = positions(suspects, 0, batch.size, entries => not entries.is_empty())
  for n, i in busy {
    invariant every j, at in batch {
      if suspects[j].is_empty() or busy[..n].has(j) {
        is_first_of(found[j], suspects[j], photos, answers, statuses, at)
      }
    }

    if busy.get(n + 1) is some(next) {
      photos[batch[next]].picture.detail().thumbnail.prefetch()
      for entry in suspects[next].first_items(2) { screen.prefetch(photos, lineup, entry) }
    }

    found[i] = first_match(
      photos,
      statuses,
      lineup,
      edit screen,
      batch[i],
      suspects[i],
      edit answers,
      third_check,
    )
  }

  (found, answers)
}

// Finds the first eligible match on the roster for each of `seekers`.
fn first_matches(
  photos: [Photo],
  statuses: [Status],
  lineup: Lineup,
  roster: Roster,
  seekers: [Size],
  edit answers: Answers,
  third_check: concurrent fn(Size, Entry, edit Telltales) -> Bool,
) -> List<Entry?> {
  proved require is_ready(photos, lineup, roster), statuses.size == photos.size
  proved require every at in seekers { may_seek(photos, at) }
  claim result.size == seekers.size and answers.includes(old answers)
  claim every i, at in seekers {
    is_first_on(result[i], roster, photos, answers, statuses, at)
  }

  // A short list is cut finer, so that the cores finish together.
  size = (seekers.size / 64).clamp(2, largest_batch)
  batches = cores.map(List.filled_by(seekers.size.ceil_div(size), n => n), n => {
    search_batch(photos, statuses, lineup, roster, seekers.chunk_up_to(n, size), third_check)
  })

  for n, batch in batches {
    invariant answers.includes(old answers)
    invariant every done in 0..n { answers.includes(batches[done].1) }

    answers.add_all(batch.1)
  }

  prove every i, at in seekers {
    is_first_on(batches[i / size].0[i % size], roster, photos, answers, statuses, at)
  } by {
    prove seekers.chunk_up_to(i / size, size)[i % size] == at
    prove is_first_on(
      batches[i / size].0[i % size],
      roster,
      photos,
      batches[i / size].1,
      statuses,
      at,
    )
  }

  List.filled_by(seekers.size, i => batches[i / size].0[i % size])
}

// Has each seeker in a round look for its first match there. One that has none is kept.
fn seek(
  photos: [Photo],
  lineup: Lineup,
  roster: Roster,
  from: Size,
  end: Size,
  edit statuses: [Status],
  edit answers: Answers,
  third_check: concurrent fn(Size, Entry, edit Telltales) -> Bool,
) {
  proved require is_ready(photos, lineup, roster), from <= end <= photos.size
  proved require is_sound(statuses, photos, answers, from),
    covers(roster, statuses, photos, from, end)
  claim is_sound(statuses, photos, answers, from)
    and has_moved_on(statuses, old statuses, from, end)
  claim every at in from..end { statuses[at] is not :seeking(_) }
  claim every at in from..end { is_fresh(statuses[at], old statuses, at) }

  seekers = positions(statuses, from, end, status => status is :seeking(_))
  found = first_matches(photos, statuses, lineup, roster, seekers, edit answers, third_check)
  proof stays_sound(statuses, photos, old answers, answers, from)
  for i, at in seekers {
    invariant is_sound(statuses, photos, answers, from)
      and has_moved_on(statuses, old statuses, from, end)
    invariant every other in from..end { is_fresh(statuses[other], old statuses, other) }
    invariant every later in i..seekers.size { statuses[seekers[later]] is :seeking(_) }

    spec before = statuses
    statuses[at] = if found[i] is some(entry) { :in_doubt(entry) } else { :kept }
    proof first_leaves_none_above(
      found[i],
      roster,
      photos,
      answers,
      old statuses,
      before,
      at,
      from,
      end,
    )
    proof one_changes(before, statuses, photos, answers, at, from)
  }
}

// Settles each match in a round whose keeper is settled. If that's a copy itself, the photo has to
// search on from there. Returns whether any has to.
fn resolve(
  photos: ProofOnly<List<Photo>>,
  answers: Answers,
  from: Size,
  end: Size,
  edit statuses: [Status],
) -> Bool {
  proved require from <= end <= photos.size, is_sound(statuses, photos, answers, from)
  proved require every at in from..end { statuses[at] is not :seeking(_) }
  claim is_sound(statuses, photos, answers, from)
    and has_moved_on(statuses, old statuses, from, end)
  claim result or every at in from..end { is_settled(statuses[at]) }
  claim if result {
    any at in from..end { not is_settled(statuses[at]) }
  }

  claim every at in from..end { is_resolved(statuses, old statuses, at) }
  claim never panics
  claim terminates

  var is_open = false
  for at in from..end {
    // A keeper comes before its copies, so if nothing has to search on, no doubt is left.
    invariant is_open or every done in 0..at { is_settled(statuses[done]) }
    invariant every later in at..end { statuses[later] == (old statuses)[later] }
    invariant if is_open {
      any done in from..at { not is_settled(statuses[done]) }
    }

    spec before = statuses
    :in_doubt(entry) = statuses[at] else continue
    proof doubt_can_be_settled(statuses, photos, answers, at, from, entry)
    match statuses[entry.position] {
      :kept => statuses[at] = :removed(entry)
      :removed(_) => (statuses[at], is_open) = (:seeking(entry.position + 1), true)
      :seeking(_) | :in_doubt(_) => {}
    }

    proof one_changes(before, statuses, photos, answers, at, from)
  }

  is_open
}

// Settles the photos in `from..end`. They all look for a match at once, before it's known which are
// kept, so a match is in doubt until its keeper is settled.
fn settle(
  photos: [Photo],
  lineup: Lineup,
  roster: Roster,
  from: Size,
  end: Size,
  edit statuses: [Status],
  edit answers: Answers,
  third_check: concurrent fn(Size, Entry, edit Telltales) -> Bool,
) {
  proved require is_ready(photos, lineup, roster), from <= end <= photos.size
  proved require is_sound(statuses, photos, answers, from),
    covers(roster, statuses, photos, from, end)
  claim is_sound(statuses, photos, answers, from)
    and has_moved_on(statuses, old statuses, from, end)
  proved require is_between_rounds(statuses, photos, from)
  claim every at in from..end { is_settled(statuses[at]) }

  // Each pass settles at least the first photo that isn't yet, so there are only so many.
  spec var done = from
  loop {
    invariant from <= done <= end and every at in 0..done { is_settled(statuses[at]) }
    invariant every at in from..end { is_waiting(statuses, at) }
    invariant is_sound(statuses, photos, answers, from)
      and has_moved_on(statuses, old statuses, from, end)

    seek(photos, lineup, roster, from, end, edit statuses, edit answers, third_check)
    if not resolve(proof_only(photos), answers, from, end, edit statuses) { return }
    spec done += 1
  }
}

// Compares the photos from `end` on with those that a round kept.
fn sweep(
  photos: [Photo],
  lineup: Lineup,
  roster: Roster,
  from: Size,
  end: Size,
  edit statuses: [Status],
  edit answers: Answers,
  third_check: concurrent fn(Size, Entry, edit Telltales) -> Bool,
) {
  proved require is_ready(photos, lineup, roster), from <= end <= photos.size
  proved require is_sound(statuses, photos, answers, from),
    covers(roster, statuses, photos, from, end)
  proved require is_between_rounds(statuses, photos, end)
  claim is_sound(statuses, photos, answers, end) and is_between_rounds(statuses, photos, end)

  later = positions(statuses, end, photos.size, status => status is :seeking(_))
  found = first_matches(photos, statuses, lineup, roster, later, edit answers, third_check)
  proof stays_sound(statuses, photos, old answers, answers, from)
  for i, at in later {
    invariant is_sound(statuses, photos, answers, from) and is_between_rounds(statuses, photos, end)
    invariant every done in 0..i {
      statuses[later[done]] is :removed(_)
        or is_clear(old statuses, photos, answers, later[done], end)
    }

    invariant every next in i..later.size { statuses[later[next]] is :seeking(_) }

    spec before = statuses
    proof first_leaves_none_above(
      found[i],
      roster,
      photos,
      answers,
      old statuses,
      before,
      at,
      from,
      end,
    )
    entry = found[i] else continue
    statuses[at] = :removed(entry)
    proof one_changes(before, statuses, photos, answers, at, from)
  }

  prove every at in end..photos.size {
    statuses[at] is not :seeking(_) or is_clear(statuses, photos, answers, at, end)
  }
}

// Settles the originals, which are all kept, and the nearly blank photos, which only match their
// identical copies.
fn first_statuses(photos: [Photo]) -> List<Status> {
  claim never panics
  claim terminates
  claim is_sound(result, photos, Answers(), 0) and is_between_rounds(result, photos, 0)

  var statuses = List<Status>(), keepers = Map<(Layout, Digest), Size>()
  for at, photo in photos {
    invariant statuses.size == at
    invariant every key, keeper in keepers {
      keeper < at and key_of(photos[keeper]) == key and statuses[keeper] is :kept
    }

    invariant every done in 0..at { starts_as(statuses[done], photos[done], done, keepers) }

    match photo.picture.look {
      :detailed(_) => statuses.push(if photo.is_original { :kept } else { :seeking(0) })
      :blank(digest) => {
        keeper = keepers.get_or_insert((photo.picture.layout, digest), at)
        is_copy = keeper < at and not photo.is_original
        statuses.push(
          if is_copy { :removed(Entry { position: keeper, way: :same }) } else { :kept }
        )
      }
    }
  }

  proof first_are_sound(statuses, photos, Answers(), keepers)
  statuses
}

// Says of each photo that it's kept, or which entry it's removed as a copy of.
pub fn statuses(
  photos: [Photo],
  per_round: RoundSize,
  third_check: concurrent fn(Size, Entry, edit Telltales) -> Bool,
) -> (List<Status>, Answers) {
  claim result.0.size == photos.size
  claim every at, status in result.0 { is_final(status, at, result.0, photos, result.1) }

  var statuses = first_statuses(photos), answers = Answers(), lineup = Lineup(), from: Size = 0
  while from < photos.size {
    invariant from <= photos.size and is_sound(statuses, photos, answers, from)
    invariant is_between_rounds(statuses, photos, from)

    end = min(from + per_round, photos.size)
    prove from < end  // Each round moves on, so there are only so many.
    detailed = positions(photos, from, end, photo => photo.picture.look is :detailed(_))
    round = detailed.filter(at => statuses.get(at) is not some(:removed(_)))
    lineup.fill(photos, round)
    settle(
      photos,
      lineup,
      Roster(photos, round),
      from,
      end,
      edit statuses,
      edit answers,
      third_check,
    )
    kept = round.filter(at => statuses.get(at) is some(:kept))
    if end < photos.size and not kept.is_empty() {
      sweep(
        photos,
        lineup,
        Roster(photos, kept),
        from,
        end,
        edit statuses,
        edit answers,
        third_check,
      )
    } else {
      prove every at in end..photos.size {
        statuses[at] is not :seeking(_) or is_clear(statuses, photos, answers, at, end)
      } by {
        empty_round_is_clear(statuses, photos, answers, at, from, end)
      }

      proof round_is_over(statuses, photos, answers, from, end)
    }

    from = end
  }

  prove every at, status in statuses { is_final(status, at, statuses, photos, answers) } by {
    settled_is_final(statuses, photos, answers, at)
  }

  (statuses, answers)
}

// The photo at `at` passes every check against this entry. A nearly blank one needs no third.
pub spec fn is_confirmed(photos: [Photo], answers: Answers, at: Size, entry: Entry) -> Bool {
  entry.can_replace(photos, at) and (answers.has(at, entry, true) or not is_detailed(photos, at))
}

// The photo at `at` passes the first two checks against this entry, and the third hasn't refused
// it.
pub spec fn is_contender(photos: [Photo], answers: Answers, at: Size, entry: Entry) -> Bool {
  is_findable(photos, at, entry) and not answers.has(at, entry, false)
}

// A photo is removed only as a direct copy of a kept one above it. It matches no kept photo above
// that one, or above itself if it's kept, apart from those that can't replace it.
pub spec fn is_final(
  status: Status,
  at: Size,
  statuses: [Status],
  photos: [Photo],
  answers: Answers,
) -> Bool {
  spec first = if status is :removed(entry) { entry.position } else { at }
  (status is :kept
      or (status is :removed(entry)
        and entry.position < min(at, statuses.size)
        and statuses[entry.position] is :kept
        and is_confirmed(photos, answers, at, entry)))
    and every other: Entry {
      if other.position < min(first, statuses.size) and is_contender(photos, answers, at, other) {
        statuses[other.position] is :removed(_)
      }
    }
}
