part of search

// ---- Finding a first match

spec fn is_ready(photos: [Photo], lineup: Lineup, roster: Roster) -> Bool {
  roster.is_of(photos)
    and every entry: Entry { not roster.has(entry) or lineup.has(photos, entry.position) }
}

spec fn may_seek(photos: [Photo], at: Int) -> Bool {
  is_detailed(photos, at) and not photos[at].is_original
}

spec fn may_try(statuses: [Status], at: Int, other: Int) -> Bool {
  0 <= at < statuses.size
    and statuses[at] is :seeking(from)
    and from <= other < at
    and statuses[other] is not :removed(_)
}

spec fn is_at_or_above(first: Entry?, position: Int) -> Bool {
  first is some(entry) and entry.position <= position
}

spec fn is_first_of(
  first: Entry?,
  suspects: [Entry],
  photos: [Photo],
  answers: Answers,
  statuses: [Status],
  at: Size,
) -> Bool {
  (if first is some(entry) {
    suspects.has(entry)
      and may_try(statuses, at, entry.position)
      and is_confirmed(photos, answers, at, entry)
  } else {
    true
  })
    and every other in suspects {
      if may_try(statuses, at, other.position) and is_contender(photos, answers, at, other) {
        is_at_or_above(first, other.position)
      }
    }
}

spec fn is_first_on(
  first: Entry?,
  roster: Roster,
  photos: [Photo],
  answers: Answers,
  statuses: [Status],
  at: Size,
) -> Bool {
  opaque

  (if first is some(entry) {
    roster.has(entry)
      and may_try(statuses, at, entry.position)
      and is_confirmed(photos, answers, at, entry)
  } else {
    true
  })
    and every other: Entry {
      if roster.has(other)
          and may_try(statuses, at, other.position)
          and is_contender(photos, answers, at, other) {
        is_at_or_above(first, other.position)
      }
    }
}

// ---- What the statuses mean

spec fn is_settled(status: Status) -> Bool { status is :kept | :removed(_) }

// Each photo above `end` that the one at `at` matches has been removed.
spec fn is_clear(
  statuses: [Status],
  photos: [Photo],
  answers: Answers,
  at: Size,
  end: Int,
) -> Bool {
  opaque

  every other: Entry {
    if other.position < min(min(end, at), statuses.size)
        and is_contender(photos, answers, at, other) {
      statuses[other.position] is :removed(_)
    }
  }
}

spec fn is_first_match(
  entry: Entry,
  statuses: [Status],
  photos: [Photo],
  answers: Answers,
  at: Size,
) -> Bool {
  entry.position < at < statuses.size
    and is_confirmed(photos, answers, at, entry)
    and is_clear(statuses, photos, answers, at, entry.position)
}

// What a photo's status says is true, in the round that starts at `from`.
spec fn is_true(
  statuses: [Status],
  photos: [Photo],
  answers: Answers,
  at: Size,
  from: Int,
) -> Bool {
  opaque

  if at >= statuses.size { return false }
  match statuses[at] {
    :seeking(start) => {
      at >= from
        and may_seek(photos, at)
        and is_clear(statuses, photos, answers, at, max(start, from))
    }
    :in_doubt(entry) => {
      entry.position >= from
        and may_seek(photos, at)
        and is_first_match(entry, statuses, photos, answers, at)
    }
    :removed(entry) =>
      is_first_match(entry, statuses, photos, answers, at) and statuses[entry.position] is :kept
    :kept => is_clear(statuses, photos, answers, at, at)
  }
}

spec fn is_sound(statuses: [Status], photos: [Photo], answers: Answers, from: Int) -> Bool {
  statuses.size == photos.size
    and (every at in 0..min(from, statuses.size) { is_settled(statuses[at]) })
    and every at in 0..statuses.size { is_true(statuses, photos, answers, at, from) }
}

// All is settled above `end`, and from there on a photo is either untried or settled without a fit.
spec fn is_between_rounds(statuses: [Status], photos: [Photo], end: Int) -> Bool {
  every at, status in statuses {
    if at < end {
      is_settled(status)
    } else {
      status is :seeking(_) | :removed(_) or (status is :kept and not may_seek(photos, at))
    }
  }
}

spec fn keeps_settled(statuses: [Status], before: [Status]) -> Bool {
  statuses.size == before.size
    and every at in 0..before.size { not is_settled(before[at]) or statuses[at] == before[at] }
}

// Only photos in `from..end` that weren't settled have changed.
spec fn has_moved_on(statuses: [Status], before: [Status], from: Int, end: Int) -> Bool {
  keeps_settled(statuses, before)
    and every at in 0..before.size { from <= at < end or statuses[at] == before[at] }
}

// The roster has each photo of the round that could be a keeper, and none from outside it.
spec fn covers(roster: Roster, statuses: [Status], photos: [Photo], from: Int, end: Int) -> Bool {
  (every entry: Entry { not roster.has(entry) or from <= entry.position < end })
    and every entry: Entry {
      if from <= entry.position < min(end, statuses.size)
          and is_detailed(photos, entry.position)
          and statuses[entry.position] is not :removed(_) {
        roster.has(entry)
      }
    }
}

// A seeker's new match is with a photo that hadn't been removed.
spec fn is_fresh(status: Status, before: [Status], at: Size) -> Bool {
  at < before.size
    and (status == before[at]
      or (before[at] is :seeking(_)
        and (status is :kept
          or (status is :in_doubt(entry) and may_try(before, at, entry.position)))))
}

// If it's in doubt, then it's waiting for a photo above it.
spec fn is_waiting(statuses: [Status], at: Size) -> Bool {
  if at >= statuses.size { return false }
  :in_doubt(entry) = statuses[at] else return true
  entry.position < at and not is_settled(statuses[entry.position])
}

spec fn is_resolved(statuses: [Status], before: [Status], at: Size) -> Bool {
  is_waiting(statuses, at)
    and (is_settled(statuses[at])
      or (before.get(at) is some(:in_doubt(entry)) and before.get(entry.position) != :kept))
}

// What has to be true before a photo that isn't settled is given this status.
spec fn may_become(
  status: Status,
  before: [Status],
  photos: [Photo],
  answers: Answers,
  at: Size,
  from: Int,
) -> Bool {
  match status {
    :seeking(start) => is_clear(before, photos, answers, at, max(start, from))
    :in_doubt(entry) =>
      entry.position >= from and is_first_match(entry, before, photos, answers, at)
    :removed(entry) =>
      is_first_match(entry, before, photos, answers, at) and before[entry.position] is :kept
    :kept => is_clear(before, photos, answers, at, at)
  }
}

proof fn stays_sound(
  statuses: [Status],
  photos: [Photo],
  earlier: Answers,
  answers: Answers,
  from: Int,
) {
  require is_sound(statuses, photos, earlier, from), answers.includes(earlier)
  claim is_sound(statuses, photos, answers, from)
}

proof fn one_changes(
  before: [Status],
  statuses: [Status],
  photos: [Photo],
  answers: Answers,
  at: Size,
  from: Int,
) {
  require is_sound(before, photos, answers, from), at < before.size, not is_settled(before[at])
  require has_moved_on(statuses, before, at, at + 1),
    may_become(statuses[at], before, photos, answers, at, from)
  claim is_sound(statuses, photos, answers, from)
}

// `first` was found when the statuses were `then`.
proof fn first_leaves_none_above(
  first: Entry?,
  roster: Roster,
  photos: [Photo],
  answers: Answers,
  then: [Status],
  now: [Status],
  at: Size,
  from: Int,
  end: Int,
) {
  spec limit = if first is some(entry) { min(entry.position, end) } else { end }

  require is_first_on(first, roster, photos, answers, then, at),
    is_sound(then, photos, answers, from)
  require covers(roster, then, photos, from, end), keeps_settled(now, then)
  require at < then.size, then[at] is :seeking(_)

  claim is_clear(now, photos, answers, at, limit)
  claim if first is none and at < end { is_clear(now, photos, answers, at, at) }
  claim if first is some(entry) {
    roster.has(entry)
      and may_try(then, at, entry.position)
      and is_confirmed(photos, answers, at, entry)
  }
}

proof fn doubt_can_be_settled(
  statuses: [Status],
  photos: [Photo],
  answers: Answers,
  at: Size,
  from: Int,
  entry: Entry,
) {
  require is_sound(statuses, photos, answers, from),
    at < statuses.size,
    statuses[at] == :in_doubt(entry)
  claim is_first_match(entry, statuses, photos, answers, at) and entry.position >= from
  claim if statuses[entry.position] is :removed(_) {
    is_clear(statuses, photos, answers, at, entry.position + 1)
  }
}

proof fn empty_round_is_clear(
  statuses: [Status],
  photos: [Photo],
  answers: Answers,
  at: Size,
  from: Int,
  end: Int,
) {
  require is_sound(statuses, photos, answers, from), 0 <= from <= end <= at < statuses.size
  require every other in from..end {
    statuses[other] is :removed(_) or not is_detailed(photos, other)
  }

  claim statuses[at] is not :seeking(_) or is_clear(statuses, photos, answers, at, end)
}

proof fn round_is_over(statuses: [Status], photos: [Photo], answers: Answers, from: Int, end: Int) {
  require 0 <= from <= end,
    is_sound(statuses, photos, answers, from),
    is_between_rounds(statuses, photos, end)
  require every at in end..photos.size {
    statuses[at] is not :seeking(_) or is_clear(statuses, photos, answers, at, end)
  }

  claim is_sound(statuses, photos, answers, end)
}

proof fn settled_is_final(statuses: [Status], photos: [Photo], answers: Answers, at: Size) {
  require is_sound(statuses, photos, answers, photos.size), at < photos.size
  claim is_final(statuses[at], at, statuses, photos, answers)
}

// ---- Originals and nearly blank photos

spec fn key_of(photo: Photo) -> (Layout, Digest)? {
  if photo.picture.look is :blank(digest) { (photo.picture.layout, digest) } else { none }
}

spec fn starts_as(
  status: Status,
  photo: Photo,
  at: Int,
  keepers: Map<(Layout, Digest), Size>,
) -> Bool {
  key = key_of(photo) else return status == if photo.is_original { :kept } else { :seeking(0) }
  keepers.get(key) is some(keeper)
    and keeper <= at
    and status
      == if keeper < at and not photo.is_original {
        :removed(Entry { position: keeper, way: :same })
      } else {
        :kept
      }
}

proof fn first_are_sound(
  statuses: [Status],
  photos: [Photo],
  answers: Answers,
  keepers: Map<(Layout, Digest), Size>,
) {
  require statuses.size == photos.size
  require every key, keeper in keepers {
    keeper < photos.size and key_of(photos[keeper]) == key and statuses[keeper] is :kept
  }

  require every at in 0..photos.size { starts_as(statuses[at], photos[at], at, keepers) }
  claim is_sound(statuses, photos, answers, 0) and is_between_rounds(statuses, photos, 0)
}
