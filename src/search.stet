// Goes down the ranked photos, and finds the best kept one that each is a copy of.
//
// It works in rounds. A round's photos are settled among themselves, and then all the later ones
// are compared with those that it kept. So nothing is compared with a photo that was removed in an
// earlier round, and only one round at a time has to be laid out for comparing.
must only panic explicitly

part round, proofs/search

import cores
import ./closeup { Telltales }
import ./netpbm { Layout }
import ./picture { Digest, Photo, is_detailed }
import ./roster { Entry, Roster, largest_batch }
import ./screen { Lineup, Screen, is_findable }
import ./third_check { Answers, ThirdCheck }

pub type RoundSize = Size where it > 0
pub const round_size = 2048

// What's known of one photo. The last two are final.
pub type Status =
  | seeking(Size)    // it has no match among the kept photos above this position
  | in_doubt(Entry)  // it matches this entry, which may yet be removed
  | removed(Entry)
  | kept

// The positions in `from..end` whose items pass a test.
inline fn positions<T>(items: [T], from: Size, end: Size, passes: fn(T) -> Bool) -> List<Size> {
  require from <= end <= items.size
  claim every at in result { from <= at < end and passes(items[at]) }
  claim every at in from..end { not passes(items[at]) or result.has(at) }
  claim every j in 0..result.size {
    every i in 0..j { result[i] < result[j] }
  }

  var found = List<Size>()
  for at in from..end {
    if passes(items[at]) { found.push(at) }
  }

  found
}

// How far a search has got. Only claims can read `answers`.
pub type Progress { pub readonly statuses: List<Status>, pub readonly answers: Answers }

// Gives a new status to a photo that isn't settled. Here and in `accept`, only the proof reads the
// round.
inline fn Progress.set(edit self, _round: Round, at: Size, status: Status) {
  proved require @is_sound_in(_round), @may_set(_round, at, status)
  claim @is_sound_in(_round)

  @statuses[at] = status
}

// Adds the answers that a finding rests on.
inline fn Progress.accept(edit self, _round: Round, finding: Finding) {
  proved require @is_sound_in(_round)
  claim @is_sound_in(_round) and @answers.includes(old @answers)
  claim @answers.includes(finding.answers)

  @answers.add_all(finding.answers)
}

// Has each seeker in a round look for its first match there. One that has none is kept.
fn Progress.seek(edit self, round: Round, third_check: ThirdCheck) {
  proved require @is_sound_in(round), round.is_ready(), round.covers(@statuses)
  claim @has_moved_on(old self, round)
  claim every at in round.from..round.end { @statuses[at] is not :seeking(_) }
  claim every at in round.from..round.end { is_fresh(@statuses[at], old @statuses, at) }

  seekers = positions(@statuses, round.from, round.end, status => status is :seeking(_))
  findings = round.first_matches(@statuses, seekers, third_check)
  for i, at in seekers {
    invariant @has_moved_on(old self, round)
    invariant every other in round.from..round.end {
      is_fresh(@statuses[other], old @statuses, other)
    }

    invariant every j, seeker in seekers { (@statuses[seeker] is :seeking(_)) == (j >= i) }

    @accept(round, findings[i])
    proof first_leaves_none_above(findings[i], round, old self, self, at)
    @set(round, at, if findings[i].first is some(entry) { :in_doubt(entry) } else { :kept })
  }
}

// Settles each match in a round whose keeper is settled. If that's a copy itself, the photo has to
// search on from there. Returns whether any has to.
fn Progress.resolve(edit self, round: Round) -> Bool {
  proved require @is_sound_in(round)
  proved require every at in round.from..round.end { @statuses[at] is not :seeking(_) }
  claim @has_moved_on(old self, round)
  claim result == any at in round.from..round.end { not is_settled(@statuses[at]) }
  claim every at in round.from..round.end { is_resolved(@statuses, old @statuses, at) }
  claim never panics
  claim terminates

  var is_open = false
  for at in round.from..round.end {
    // A keeper comes before its copies, so if nothing has to search on, no doubt is left.
    invariant is_open or every done in 0..at { is_settled(@statuses[done]) }
    invariant every later in at..round.end { @statuses[later] == (old @statuses)[later] }
    invariant if is_open {
      any done in round.from..at { not is_settled(@statuses[done]) }
    }

    :in_doubt(entry) = @statuses[at] else continue
    match @statuses[entry.position] {
      :kept => @set(round, at, :removed(entry))
      :removed(_) => {
        @set(round, at, :seeking(entry.position + 1))
        is_open = true
      }
      :seeking(_) | :in_doubt(_) => {}
    }
  }

  is_open
}

// Settles a round's photos. They all look for a match at once, before it's known which are kept, so
// a match is in doubt until its keeper is settled.
fn Progress.settle(edit self, round: Round, third_check: ThirdCheck) {
  proved require @is_sound_in(round), round.is_ready(), round.covers(@statuses)
  proved require is_between_rounds(@statuses, round.photos, round.from)
  claim @has_moved_on(old self, round)
  claim every at in round.from..round.end { is_settled(@statuses[at]) }

  // Each pass settles at least the first photo that isn't yet, so there are only so many.
  spec var done = round.from
  loop {
    invariant round.from <= done <= round.end and every at in 0..done { is_settled(@statuses[at]) }
    invariant every at in round.from..round.end { is_waiting(@statuses, at) }

    @seek(round, third_check)
    if not @resolve(round) { return }
    spec done += 1
  }
}

// Compares the photos after a round with those that it kept.
fn Progress.sweep(edit self, round: Round, third_check: ThirdCheck) {
  proved require @is_sound_in(round), round.is_ready(), round.covers(@statuses)
  proved require is_between_rounds(@statuses, round.photos, round.end)
  claim @is_done_above(round.photos, round.end)

  later = positions(@statuses, round.end, round.photos.size, status => status is :seeking(_))
  findings = round.first_matches(@statuses, later, third_check)
  for i, at in later {
    invariant @is_sound_in(round) and is_between_rounds(@statuses, round.photos, round.end)
    invariant every done in 0..i { @is_past(round, later[done]) }
    invariant every next in i..later.size { @statuses[later[next]] is :seeking(_) }

    @accept(round, findings[i])
    proof first_leaves_none_above(findings[i], round, old self, self, at)
    if findings[i].first is some(entry) { @set(round, at, :removed(entry)) }
  }
}

// Settles the photos in `from..end`, and removes the later copies of those that it keeps. `lineup`
// is only for reuse.
fn Progress.run_round(
  edit self,
  photos: [Photo],
  from: Size,
  end: Size,
  edit lineup: Lineup,
  third_check: ThirdCheck,
) {
  proved require from <= end <= photos.size, @is_done_above(photos, from)
  claim @is_done_above(photos, end)

  detailed = positions(photos, from, end, photo => photo.picture.look is :detailed(_))
  members = detailed.filter(at => @statuses.get(at) is not some(:removed(_)))
  lineup.fill(photos, members)
  @settle(Round { photos, from, end, lineup, roster: Roster(photos, members) }, third_check)
  kept = members.filter(at => @statuses.get(at) is some(:kept))
  if end < photos.size and not kept.is_empty() {
    @sweep(Round { photos, from, end, lineup, roster: Roster(photos, kept) }, third_check)
  } else {
    proof nothing_is_left_to_sweep(self, photos, from, end)
  }
}

// Settles the originals, which are all kept, and the nearly blank photos, which only match their
// identical copies.
fn first_statuses(photos: [Photo]) -> List<Status> {
  claim never panics
  claim terminates
  claim is_sound(result, photos, Answers(), 0) and is_between_rounds(result, photos, 0)

  var statuses = List<Status>(), keepers = Map<(Layout, Digest), Size>()
  for at, photo in photos {
    invariant statuses.size == at
    invariant every key, keeper in keepers {
      keeper < at and key_of(photos[keeper]) == key and statuses[keeper] is :kept
    }

    invariant every done in 0..at { starts_as(statuses[done], photos[done], done, keepers) }

    match photo.picture.look {
      :detailed(_) => statuses.push(if photo.is_original { :kept } else { :seeking(0) })
      :blank(digest) => {
        keeper = keepers.get_or_insert((photo.picture.layout, digest), at)
        is_copy = keeper < at and not photo.is_original
        statuses.push(
          if is_copy { :removed(Entry { position: keeper, way: :same }) } else { :kept }
        )
      }
    }
  }

  proof first_are_sound(statuses, photos, Answers(), keepers)
  statuses
}

// Says of each photo that it's kept, or which entry it's removed as a copy of.
pub fn run(photos: [Photo], per_round: RoundSize, third_check: ThirdCheck) -> Progress {
  claim result.statuses.size == photos.size
  claim every at, status in result.statuses {
    is_final(status, at, result.statuses, photos, result.answers)
  }

  var progress = Progress { statuses: first_statuses(photos), answers: Answers() }
  var lineup = Lineup(), from: Size = 0
  while from < photos.size {
    // The photos above `from` are settled, and no later seeker matches one that was kept.
    invariant from <= photos.size and progress.is_done_above(photos, from)

    end = min(from + per_round, photos.size)
    prove from < end  // Each round moves on, so there are only so many.
    progress.run_round(photos, from, end, edit lineup, third_check)
    from = end
  }

  proof settled_is_final(progress, photos)
  progress
}

// The photo at `at` passes every check against this entry. A nearly blank one needs no third.
spec fn is_confirmed(photos: [Photo], answers: Answers, at: Size, entry: Entry) -> Bool {
  entry.can_replace(photos, at) and (answers.has(at, entry, true) or not is_detailed(photos, at))
}

// The photo at `at` passes the first two checks against this entry, and the third hasn't refused
// it.
spec fn is_contender(photos: [Photo], answers: Answers, at: Size, entry: Entry) -> Bool {
  is_findable(photos, at, entry) and not answers.has(at, entry, false)
}

// A photo is removed only as a direct copy of a kept one above it. It matches no kept photo above
// that one, or above itself if it's kept, apart from those that can't replace it.
pub spec fn is_final(
  status: Status,
  at: Size,
  statuses: [Status],
  photos: [Photo],
  answers: Answers,
) -> Bool {
  spec first = if status is :removed(entry) { entry.position } else { at }
  (status is :kept
      or (status is :removed(entry)
        and entry.position < min(at, statuses.size)
        and statuses[entry.position] is :kept
        and is_confirmed(photos, answers, at, entry)))
    and every other: Entry {
      if other.position < min(first, statuses.size) and is_contender(photos, answers, at, other) {
        statuses[other.position] is :removed(_)
      }
    }
}
