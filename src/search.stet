// Goes down the ranked photos, and finds the best kept one that each is a copy of.
//
// It works in rounds. A round's photos are settled among themselves, and then all the later ones
// are compared with those that it kept. So nothing is compared with a photo that was removed in an
// earlier round, and only one round at a time has to be laid out for comparing.
must only panic explicitly

part round, proofs/search

import cores
import ./closeup { Telltales }
import ./netpbm { Layout }
import ./picture { Digest, Photo, is_detailed }
import ./roster { Entry, Roster, largest_batch }
import ./screen { Lineup, Screen, is_findable }
import ./third_check { Answers, ThirdCheck }

pub type RoundSize = Size where it > 0
pub const round_size = 2048

// What's known of one photo. The last two are final.
pub type Status =
  | seeking(Size)    // it has no match among the kept photos above this position
  | in_doubt(Entry)  // it matches this entry, which may yet be removed
  | removed(Entry)
  | kept

// The positions in `from..end` whose items pass a test.
inline fn positions<T>(items: [T], from: Size, end: Size, passes: fn(T) -> Bool) -> List<Size> {
  require from <= end <= items.size
  claim every at in result { from <= at < end and passes(items[at]) }
  claim every at in from..end { not passes(items[at]) or result.has(at) }
  claim every j in 0..result.size {
    every i in 0..j { result[i] < result[j] }
  }

  var found = List<Size>()
  for at in from..end {
    if passes(items[at]) { found.push(at) }
  }

  found
}

// Has each seeker in a round look for its first match there. One that has none is kept.
fn seek(round: Round, edit statuses: [Status], edit answers: Answers, third_check: ThirdCheck) {
  proved require is_sound(statuses, round.photos, answers, round.from),
    covers(round.roster, statuses, round.photos, round.from, round.end)
  claim is_sound(statuses, round.photos, answers, round.from)
    and has_moved_on(statuses, old statuses, round.from, round.end)
  claim every at in round.from..round.end { statuses[at] is not :seeking(_) }
  claim every at in round.from..round.end { is_fresh(statuses[at], old statuses, at) }

  seekers = positions(statuses, round.from, round.end, status => status is :seeking(_))
  found = round.first_matches(statuses, seekers, edit answers, third_check)
  proof stays_sound(statuses, round.photos, old answers, answers, round.from)
  for i, at in seekers {
    invariant is_sound(statuses, round.photos, answers, round.from)
      and has_moved_on(statuses, old statuses, round.from, round.end)
    invariant every other in round.from..round.end {
      is_fresh(statuses[other], old statuses, other)
    }

    invariant every later in i..seekers.size { statuses[seekers[later]] is :seeking(_) }

    spec before = statuses
    statuses[at] = if found[i] is some(entry) { :in_doubt(entry) } else { :kept }
    proof first_leaves_none_above(
      found[i],
      round.roster,
      round.photos,
      answers,
      old statuses,
      before,
      at,
      round.from,
      round.end,
    )
    proof one_changes(before, statuses, round.photos, answers, at, round.from)
  }
}

// Settles each match in a round whose keeper is settled. If that's a copy itself, the photo has to
// search on from there. Returns whether any has to.
fn resolve(round: Round, answers: Answers, edit statuses: [Status]) -> Bool {
  proved require is_sound(statuses, round.photos, answers, round.from)
  proved require every at in round.from..round.end { statuses[at] is not :seeking(_) }
  claim is_sound(statuses, round.photos, answers, round.from)
    and has_moved_on(statuses, old statuses, round.from, round.end)
  claim result or every at in round.from..round.end { is_settled(statuses[at]) }
  claim if result {
    any at in round.from..round.end { not is_settled(statuses[at]) }
  }

  claim every at in round.from..round.end { is_resolved(statuses, old statuses, at) }
  claim never panics
  claim terminates

  var is_open = false
  for at in round.from..round.end {
    // A keeper comes before its copies, so if nothing has to search on, no doubt is left.
    invariant is_open or every done in 0..at { is_settled(statuses[done]) }
    invariant every later in at..round.end { statuses[later] == (old statuses)[later] }
    invariant if is_open {
      any done in round.from..at { not is_settled(statuses[done]) }
    }

    spec before = statuses
    :in_doubt(entry) = statuses[at] else continue
    proof doubt_can_be_settled(statuses, round.photos, answers, at, round.from, entry)
    match statuses[entry.position] {
      :kept => statuses[at] = :removed(entry)
      :removed(_) => (statuses[at], is_open) = (:seeking(entry.position + 1), true)
      :seeking(_) | :in_doubt(_) => {}
    }

    proof one_changes(before, statuses, round.photos, answers, at, round.from)
  }

  is_open
}

// Settles the photos in `from..end`. They all look for a match at once, before it's known which are
// kept, so a match is in doubt until its keeper is settled.
fn settle(round: Round, edit statuses: [Status], edit answers: Answers, third_check: ThirdCheck) {
  proved require is_sound(statuses, round.photos, answers, round.from),
    covers(round.roster, statuses, round.photos, round.from, round.end)
  claim is_sound(statuses, round.photos, answers, round.from)
    and has_moved_on(statuses, old statuses, round.from, round.end)
  proved require is_between_rounds(statuses, round.photos, round.from)
  claim every at in round.from..round.end { is_settled(statuses[at]) }

  // Each pass settles at least the first photo that isn't yet, so there are only so many.
  spec var done = round.from
  loop {
    invariant round.from <= done <= round.end and every at in 0..done { is_settled(statuses[at]) }
    invariant every at in round.from..round.end { is_waiting(statuses, at) }
    invariant is_sound(statuses, round.photos, answers, round.from)
      and has_moved_on(statuses, old statuses, round.from, round.end)

    seek(round, edit statuses, edit answers, third_check)
    if not resolve(round, answers, edit statuses) { return }
    spec done += 1
  }
}

// Compares the photos from `end` on with those that a round kept.
fn sweep(round: Round, edit statuses: [Status], edit answers: Answers, third_check: ThirdCheck) {
  proved require is_sound(statuses, round.photos, answers, round.from),
    covers(round.roster, statuses, round.photos, round.from, round.end)
  proved require is_between_rounds(statuses, round.photos, round.end)
  claim is_sound(statuses, round.photos, answers, round.end)
    and is_between_rounds(statuses, round.photos, round.end)

  later = positions(statuses, round.end, round.photos.size, status => status is :seeking(_))
  found = round.first_matches(statuses, later, edit answers, third_check)
  proof stays_sound(statuses, round.photos, old answers, answers, round.from)
  for i, at in later {
    invariant is_sound(statuses, round.photos, answers, round.from)
      and is_between_rounds(statuses, round.photos, round.end)
    invariant every done in 0..i {
      statuses[later[done]] is :removed(_)
        or is_clear(old statuses, round.photos, answers, later[done], round.end)
    }

    invariant every next in i..later.size { statuses[later[next]] is :seeking(_) }

    spec before = statuses
    proof first_leaves_none_above(
      found[i],
      round.roster,
      round.photos,
      answers,
      old statuses,
      before,
      at,
      round.from,
      round.end,
    )
    entry = found[i] else continue
    statuses[at] = :removed(entry)
    proof one_changes(before, statuses, round.photos, answers, at, round.from)
  }

  prove every at in round.end..round.photos.size {
    statuses[at] is not :seeking(_) or is_clear(statuses, round.photos, answers, at, round.end)
  }
}

// Settles the originals, which are all kept, and the nearly blank photos, which only match their
// identical copies.
fn first_statuses(photos: [Photo]) -> List<Status> {
  claim never panics
  claim terminates
  claim is_sound(result, photos, Answers(), 0) and is_between_rounds(result, photos, 0)

  var statuses = List<Status>(), keepers = Map<(Layout, Digest), Size>()
  for at, photo in photos {
    invariant statuses.size == at
    invariant every key, keeper in keepers {
      keeper < at and key_of(photos[keeper]) == key and statuses[keeper] is :kept
    }

    invariant every done in 0..at { starts_as(statuses[done], photos[done], done, keepers) }

    match photo.picture.look {
      :detailed(_) => statuses.push(if photo.is_original { :kept } else { :seeking(0) })
      :blank(digest) => {
        keeper = keepers.get_or_insert((photo.picture.layout, digest), at)
        is_copy = keeper < at and not photo.is_original
        statuses.push(
          if is_copy { :removed(Entry { position: keeper, way: :same }) } else { :kept }
        )
      }
    }
  }

  proof first_are_sound(statuses, photos, Answers(), keepers)
  statuses
}

// Says of each photo that it's kept, or which entry it's removed as a copy of.
pub fn statuses(
  photos: [Photo],
  per_round: RoundSize,
  third_check: ThirdCheck,
) -> (List<Status>, Answers) {
  claim result.0.size == photos.size
  claim every at, status in result.0 { is_final(status, at, result.0, photos, result.1) }

  var statuses = first_statuses(photos), answers = Answers(), lineup = Lineup(), from: Size = 0
  while from < photos.size {
    invariant from <= photos.size and is_sound(statuses, photos, answers, from)
    invariant is_between_rounds(statuses, photos, from)

    end = min(from + per_round, photos.size)
    prove from < end  // Each round moves on, so there are only so many.
    detailed = positions(photos, from, end, photo => photo.picture.look is :detailed(_))
    unremoved = detailed.filter(at => statuses.get(at) is not some(:removed(_)))
    lineup.fill(photos, unremoved)
    round = Round { photos, from, end, lineup, roster: Roster(photos, unremoved) }
    settle(round, edit statuses, edit answers, third_check)
    kept = unremoved.filter(at => statuses.get(at) is some(:kept))
    if end < photos.size and not kept.is_empty() {
      keepers = Round { photos, from, end, lineup, roster: Roster(photos, kept) }
      sweep(keepers, edit statuses, edit answers, third_check)
    } else {
      prove every at in end..photos.size {
        statuses[at] is not :seeking(_) or is_clear(statuses, photos, answers, at, end)
      } by {
        empty_round_is_clear(statuses, photos, answers, at, from, end)
      }

      proof round_is_over(statuses, photos, answers, from, end)
    }

    from = end
  }

  prove every at, status in statuses { is_final(status, at, statuses, photos, answers) } by {
    settled_is_final(statuses, photos, answers, at)
  }

  (statuses, answers)
}

// The photo at `at` passes every check against this entry. A nearly blank one needs no third.
pub spec fn is_confirmed(photos: [Photo], answers: Answers, at: Size, entry: Entry) -> Bool {
  entry.can_replace(photos, at) and (answers.has(at, entry, true) or not is_detailed(photos, at))
}

// The photo at `at` passes the first two checks against this entry, and the third hasn't refused
// it.
pub spec fn is_contender(photos: [Photo], answers: Answers, at: Size, entry: Entry) -> Bool {
  is_findable(photos, at, entry) and not answers.has(at, entry, false)
}

// A photo is removed only as a direct copy of a kept one above it. It matches no kept photo above
// that one, or above itself if it's kept, apart from those that can't replace it.
pub spec fn is_final(
  status: Status,
  at: Size,
  statuses: [Status],
  photos: [Photo],
  answers: Answers,
) -> Bool {
  spec first = if status is :removed(entry) { entry.position } else { at }
  (status is :kept
      or (status is :removed(entry)
        and entry.position < min(at, statuses.size)
        and statuses[entry.position] is :kept
        and is_confirmed(photos, answers, at, entry)))
    and every other: Entry {
      if other.position < min(first, statuses.size) and is_contender(photos, answers, at, other) {
        statuses[other.position] is :removed(_)
      }
    }
}
