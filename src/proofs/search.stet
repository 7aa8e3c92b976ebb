part of search

// ---- Finding a first match

spec fn Round.is_ready(self) -> Bool {
  @roster.is_of(@photos) and every entry: Entry {
    not @roster.has(entry) or @lineup.has(@photos, entry.position)
  }
}

spec fn may_seek(photos: [Photo], at: Int) -> Bool {
  is_detailed(photos, at) and not photos[at].is_original
}

spec fn may_try(statuses: [Status], at: Int, other: Int) -> Bool {
  0 <= at < statuses.size
    and statuses[at] is :seeking(from)
    and from <= other < at
    and statuses[other] is not :removed(_)
}

spec fn is_at_or_above(first: Entry?, position: Int) -> Bool {
  first is some(entry) and entry.position <= position
}

spec fn Finding.is_first_of(
  self,
  suspects: [Entry],
  photos: [Photo],
  statuses: [Status],
  at: Size,
) -> Bool {
  (if @first is some(entry) {
    suspects.has(entry)
      and may_try(statuses, at, entry.position)
      and is_confirmed(photos, @answers, at, entry)
  } else {
    true
  })
    and every other in suspects {
      if may_try(statuses, at, other.position) and is_contender(photos, @answers, at, other) {
        is_at_or_above(@first, other.position)
      }
    }
}

spec fn Finding.is_first_in(self, round: Round, statuses: [Status], at: Size) -> Bool {
  opaque

  (if @first is some(entry) {
    round.roster.has(entry)
      and may_try(statuses, at, entry.position)
      and is_confirmed(round.photos, @answers, at, entry)
  } else {
    true
  })
    and every other: Entry {
      if round.roster.has(other)
          and may_try(statuses, at, other.position)
          and is_contender(round.photos, @answers, at, other) {
        is_at_or_above(@first, other.position)
      }
    }
}

// ---- What the statuses mean

spec fn is_settled(status: Status) -> Bool { status is :kept | :removed(_) }

// Each photo above `end` that the one at `at` matches has been removed.
spec fn is_clear(
  statuses: [Status],
  photos: [Photo],
  answers: Answers,
  at: Size,
  end: Int,
) -> Bool {
  opaque

  every other: Entry {
    if other.position < min(min(end, at), statuses.size)
        and is_contender(photos, answers, at, other) {
      statuses[other.position] is :removed(_)
    }
  }
}

spec fn is_first_match(
  entry: Entry,
  statuses: [Status],
  photos: [Photo],
  answers: Answers,
  at: Size,
) -> Bool {
  entry.position < at < statuses.size
    and is_confirmed(photos, answers, at, entry)
    and is_clear(statuses, photos, answers, at, entry.position)
}

// What a photo's status says is true, in the round that starts at `from`.
spec fn is_true(
  statuses: [Status],
  photos: [Photo],
  answers: Answers,
  at: Size,
  from: Int,
) -> Bool {
  opaque

  if at >= statuses.size { return false }
  match statuses[at] {
    :seeking(start) => {
      at >= from
        and may_seek(photos, at)
        and is_clear(statuses, photos, answers, at, max(start, from))
    }
    :in_doubt(entry) => {
      entry.position >= from
        and may_seek(photos, at)
        and is_first_match(entry, statuses, photos, answers, at)
    }
    :removed(entry) =>
      is_first_match(entry, statuses, photos, answers, at) and statuses[entry.position] is :kept
    :kept => is_clear(statuses, photos, answers, at, at)
  }
}

spec fn is_sound(statuses: [Status], photos: [Photo], answers: Answers, from: Int) -> Bool {
  statuses.size == photos.size
    and (every at in 0..min(from, statuses.size) { is_settled(statuses[at]) })
    and every at in 0..statuses.size { is_true(statuses, photos, answers, at, from) }
}

// All is settled above `end`, and from there on a photo is either untried or settled without a fit.
spec fn is_between_rounds(statuses: [Status], photos: [Photo], end: Int) -> Bool {
  every at, status in statuses {
    if at < end {
      is_settled(status)
    } else {
      status is :seeking(_) | :removed(_) or (status is :kept and not may_seek(photos, at))
    }
  }
}

spec fn keeps_settled(statuses: [Status], before: [Status]) -> Bool {
  statuses.size == before.size
    and every at in 0..before.size { not is_settled(before[at]) or statuses[at] == before[at] }
}

// Only photos in `from..end` that weren't settled have changed.
spec fn has_moved_on(statuses: [Status], before: [Status], from: Int, end: Int) -> Bool {
  keeps_settled(statuses, before)
    and every at in 0..before.size { from <= at < end or statuses[at] == before[at] }
}

spec fn Progress.is_sound_in(self, round: Round) -> Bool {
  is_sound(@statuses, round.photos, @answers, round.from)
}

// It's still sound, and only the round's photos that weren't settled have changed.
spec fn Progress.has_moved_on(self, before: Progress, round: Round) -> Bool {
  @is_sound_in(round) and has_moved_on(@statuses, before.statuses, round.from, round.end)
}

// A round can start at `end`.
spec fn Progress.is_done_above(self, photos: [Photo], end: Int) -> Bool {
  is_sound(@statuses, photos, @answers, end) and is_between_rounds(@statuses, photos, end)
}

// A later photo has nothing more to find in this round.
spec fn Progress.is_past(self, round: Round, at: Size) -> Bool {
  at < @statuses.size
    and (@statuses[at] is not :seeking(_)
      or is_clear(@statuses, round.photos, @answers, at, round.end))
}

// The roster has each photo of the round that could be a keeper, and none from outside it.
spec fn Round.covers(self, statuses: [Status]) -> Bool {
  (every entry: Entry { not @roster.has(entry) or @from <= entry.position < @end })
    and every entry: Entry {
      if @from <= entry.position < min(@end, statuses.size)
          and is_detailed(@photos, entry.position)
          and statuses[entry.position] is not :removed(_) {
        @roster.has(entry)
      }
    }
}

// A seeker's new match is with a photo that hadn't been removed.
spec fn is_fresh(status: Status, before: [Status], at: Size) -> Bool {
  at < before.size
    and (status == before[at]
      or (before[at] is :seeking(_)
        and (status is :kept
          or (status is :in_doubt(entry) and may_try(before, at, entry.position)))))
}

// If it's in doubt, then it's waiting for a photo above it.
spec fn is_waiting(statuses: [Status], at: Size) -> Bool {
  if at >= statuses.size { return false }
  :in_doubt(entry) = statuses[at] else return true
  entry.position < at and not is_settled(statuses[entry.position])
}

spec fn is_resolved(statuses: [Status], before: [Status], at: Size) -> Bool {
  is_waiting(statuses, at)
    and (is_settled(statuses[at])
      or (before.get(at) is some(:in_doubt(entry)) and before.get(entry.position) != :kept))
}

// What has to be true before a photo that isn't settled is given this status.
spec fn may_become(
  status: Status,
  before: [Status],
  photos: [Photo],
  answers: Answers,
  at: Size,
  from: Int,
) -> Bool {
  match status {
    :seeking(start) => is_clear(before, photos, answers, at, max(start, from))
    :in_doubt(entry) =>
      entry.position >= from and is_first_match(entry, before, photos, answers, at)
    :removed(entry) =>
      is_first_match(entry, before, photos, answers, at) and before[entry.position] is :kept
    :kept => is_clear(before, photos, answers, at, at)
  }
}

spec fn Progress.may_set(self, round: Round, at: Size, status: Status) -> Bool {
  at < @statuses.size
    and not is_settled(@statuses[at])
    and may_become(status, @statuses, round.photos, @answers, at, round.from)
}

proof fn stays_sound(
  statuses: [Status],
  photos: [Photo],
  earlier: Answers,
  answers: Answers,
  from: Int,
) {
  require is_sound(statuses, photos, earlier, from), answers.includes(earlier)
  claim is_sound(statuses, photos, answers, from)
}

// The finding was made when the search had got as far as `then`.
proof fn first_leaves_none_above(
  finding: Finding,
  round: Round,
  then: Progress,
  now: Progress,
  at: Size,
) {
  spec limit = if finding.first is some(entry) { min(entry.position, round.end) } else { round.end }

  require finding.is_first_in(round, then.statuses, at), then.is_sound_in(round)
  require round.covers(then.statuses), keeps_settled(now.statuses, then.statuses)
  require now.answers.includes(then.answers), now.answers.includes(finding.answers)
  require at < then.statuses.size, then.statuses[at] is :seeking(_)

  claim is_clear(now.statuses, round.photos, now.answers, at, limit)
  claim if finding.first is none and at < round.end {
    is_clear(now.statuses, round.photos, now.answers, at, at)
  }

  claim if finding.first is some(entry) {
    round.roster.has(entry)
      and may_try(then.statuses, at, entry.position)
      and is_confirmed(round.photos, now.answers, at, entry)
  }

  // More answers only leave fewer contenders.
  prove Finding { ..finding, answers: now.answers }.is_first_in(round, then.statuses, at)
  stays_sound(then.statuses, round.photos, then.answers, now.answers, round.from)
}

// The round is the last, or it kept nothing that a later photo could match.
proof fn nothing_is_left_to_sweep(progress: Progress, photos: [Photo], from: Int, end: Int) {
  spec (statuses, answers) = (progress.statuses, progress.answers)

  require 0 <= from <= end <= photos.size, is_sound(statuses, photos, answers, from)
  require is_between_rounds(statuses, photos, end)
  require end == photos.size or every other in from..end {
    statuses[other] is :removed(_) or not is_detailed(photos, other)
  }

  claim progress.is_done_above(photos, end)
}

proof fn settled_is_final(progress: Progress, photos: [Photo]) {
  require progress.is_done_above(photos, photos.size)
  claim every at, status in progress.statuses {
    is_final(status, at, progress.statuses, photos, progress.answers)
  }
}

// ---- Originals and nearly blank photos

spec fn key_of(photo: Photo) -> (Layout, Digest)? {
  if photo.picture.look is :blank(digest) { (photo.picture.layout, digest) } else { none }
}

spec fn starts_as(
  status: Status,
  photo: Photo,
  at: Int,
  keepers: Map<(Layout, Digest), Size>,
) -> Bool {
  key = key_of(photo) else return status == if photo.is_original { :kept } else { :seeking(0) }
  keepers.get(key) is some(keeper)
    and keeper <= at
    and status
      == if keeper < at and not photo.is_original {
        :removed(Entry { position: keeper, way: :same })
      } else {
        :kept
      }
}

proof fn first_are_sound(
  statuses: [Status],
  photos: [Photo],
  answers: Answers,
  keepers: Map<(Layout, Digest), Size>,
) {
  require statuses.size == photos.size
  require every key, keeper in keepers {
    keeper < photos.size and key_of(photos[keeper]) == key and statuses[keeper] is :kept
  }

  require every at in 0..photos.size { starts_as(statuses[at], photos[at], at, keepers) }
  claim is_sound(statuses, photos, answers, 0) and is_between_rounds(statuses, photos, 0)
}
