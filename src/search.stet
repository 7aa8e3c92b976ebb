// Goes down the ranked photos, and finds the best kept one that each is a copy of.
//
// It works in rounds. A round's photos are settled among themselves, and then all the later ones
// are compared with those that it kept. So nothing is compared with a photo that was removed in an
// earlier round, and only one round at a time has to be laid out for comparing.
import parallel
import ./netpbm { Layout }
import ./picture { Digest, Photo }
import ./roster { Entry, Roster }
import ./screen { Lineup, Screen }

pub type RoundSize = Size where it > 0
pub const round_size = 2048

// The most photos that one core compares with a roster at a time.
const largest_batch = 128

// For each photo, the entry that it's a copy of.
pub type Matches = List<Entry?>

// Finds the best of the suspects that's eligible, and that the photo at `duplicate` is a copy of.
inline fn first_match(
  photos: [Photo],
  lineup: Lineup,
  edit screen: Screen,
  duplicate: Size,
  suspects: [Entry],
  is_eligible: fn(Size) -> Bool,
) -> Entry? {
  var first: Entry? = none
  for i, entry in suspects {
    if first is some(best) and best.order() < entry.order() { continue }
    if not is_eligible(entry.position) { continue }
    if suspects.get(i + 2) is some(next) { screen.prefetch(lineup, next) }
    if screen.passes(photos, lineup, duplicate, entry)
        and photos[duplicate].picture.is_copy_of(photos[entry.position].picture, entry.way) {
      first = entry
    }
  }

  first
}

// Returns each of `positions` that has a match on the roster, with its first. `is_eligible` is
// given the photo's position and the entry's.
fn first_matches(
  photos: [Photo],
  lineup: Lineup,
  roster: Roster,
  positions: [Size],
  is_eligible: pure fn(Size, Size) -> Bool,
) -> List<(Size, Entry)> {
  // A short list is cut finer, so that the cores finish together.
  batches = positions.chunks((positions.size / 64).clamp(2, largest_batch)).list()
  parts = parallel.map(batches, batch => {
    var found = List<(Size, Entry)>(), screen = Screen(lineup)
    suspects = roster.suspects(photos, batch)
    busy = List.filled_by(batch.size, i => i).filter(i => not suspects[i].is_empty())
    for n, i in busy {
      if busy.get(n + 1) is some(next) {
        photos[batch[next]].picture.detail().thumbnail.prefetch()
        for entry in suspects[next].first_items(2) { screen.prefetch(lineup, entry) }
      }

      at = batch[i]
      first =
        first_match(photos, lineup, edit screen, at, suspects[i], other => is_eligible(at, other))
      if first is some(entry) { found.push((at, entry)) }
    }

    found
  })

  parts.flatten()
}

// Settles the photos at `round`, none of which is a copy of one that's kept above them.
//
// They all look for a match at once, before it's known which are kept. A match is in doubt until
// its keeper is settled. If that turns out to be a copy itself, the photo searches on from there.
fn settle(photos: [Photo], lineup: Lineup, round: [Size], edit matches: [Entry?]) {
  from = round.first() else return
  roster = Roster(photos, round)
  var is_in_doubt = List.filled(round[round.size - 1] + 1 - from, false), seekers = copy round
  while not seekers.is_empty() {
    found = first_matches(photos, lineup, roster, seekers, (at, other) => {
      other < at
        and (is_in_doubt[other - from] or matches[other] is none)
        and other > (matches[at]?.position else -1)
    })

    for at in seekers { (matches[at], is_in_doubt[at - from]) = (none, false) }
    for (at, entry) in found { (matches[at], is_in_doubt[at - from]) = (entry, true) }
    seekers.clear()
    for at in round {
      keeper = matches[at]?.position else continue
      if not is_in_doubt[at - from] or is_in_doubt[keeper - from] { continue }
      if matches[keeper] is none { is_in_doubt[at - from] = false } else { seekers.push(at) }
    }
  }
}

pub fn matches(photos: [Photo], per_round: RoundSize) -> Matches {
  var found = List<Entry?>.filled(photos.size, none), waiting = List<Size>()
  var blank_keepers = Map<(Layout, Digest), Size>()
  for at, photo in photos {
    match photo.picture.look {
      :detailed(_) => waiting.push(at)
      :blank(digest) => {
        keeper = blank_keepers.get_or_insert((photo.picture.layout, digest), at)
        if keeper < at { found[at] = Entry { position: keeper, way: :same } }
      }
    }
  }

  var lineup = Lineup()
  while waiting.first() is some(from) {
    end = waiting.partition_point(at => at - from < per_round)
    (round, later) = (waiting[..end], waiting[end..])
    lineup.fill(photos, round)
    settle(photos, lineup, round, edit found)
    if later.is_empty() { break }
    kept = Roster(photos, round.filter(at => found[at] is none))
    for (at, entry) in first_matches(photos, lineup, kept, later, (_, _) => true) {
      found[at] = entry
    }

    waiting = later.filter(at => found[at] is none)
  }

  found
}
