// Chooses which pictures to keep, and which are copies of those.
import parallel
import ./screen { Lineup, Screen }
import ./netpbm { Layout }
import ./orientation { Orientation }
import ./picture { Digest, Photo, Picture }
import ./roster { Entry, Roster }

// How many pictures are settled at a time. Their roster should fit in the processor's cache.
type RoundSize = Size where it > 0
const round_size = 2048

// How many photos one core compares with a roster at a time.
const batch_size = 128

spec fn is_no_worse(a: Picture, b: Picture) -> Bool {
  (a_pixels, b_pixels) = (a.layout.width * a.layout.height, b.layout.width * b.layout.height)
  a_pixels > b_pixels or (a_pixels == b_pixels and a.sharpness >= b.sharpness)
}

// Sorts the best first. Of equals, the shortest name is likeliest to be the original's.
pub fn rank(edit photos: [Photo]) {
  claim every j in 0..photos.size {
    every i in 0..j { is_no_worse(photos[i].picture, photos[j].picture) }
  }

  photos.sort_by(
    photo => (
      -photo.picture.pixel_count(),
      -photo.picture.sharpness,
      photo.name.size,
      photo.name[..],
    )
  )
}

// `duplicate` and `keeper` are positions in the ranked list.
pub data Removal { duplicate: Size, keeper: Size, way: Orientation, distance: Int }

// The duplicate directly matches the keeper, which is ranked above it.
spec fn is_justified(removal: Removal, photos: [Photo]) -> Bool {
  removal.keeper < removal.duplicate < photos.size
    and photos[removal.duplicate].picture.is_copy_of(photos[removal.keeper].picture, removal.way)
}

// Finds the best of the suspects that's above `duplicate`, and that it's a copy of.
fn first_match(
  photos: [Photo],
  duplicate: Size,
  suspects: [Entry],
  lineup: Lineup,
  edit screen: Screen,
  is_eligible: fn(Size) -> Bool,
) -> Removal? {
  tested claim if result is some(removal) {
    removal.duplicate == duplicate and is_eligible(removal.keeper) and is_justified(removal, photos)
  }

  mine = photos[duplicate].picture
  var first: Entry? = none
  for i, entry in suspects {
    if suspects.get(i + 2) is some(next) { screen.prefetch(lineup, next) }
    if first is some(best) and best.order() < entry.order() { continue }
    if entry.position < duplicate
        and is_eligible(entry.position)
        and screen.passes(photos, lineup, duplicate, entry)
        and mine.is_copy_of(photos[entry.position].picture, entry.way) {
      first = entry
    }
  }

  Entry { position, way } = try first
  distance = mine.distance_from(photos[position].picture, way)
  Removal { duplicate, keeper: position, way, distance }
}

// Finds the first match of each of the photos at `positions` that has one.
fn first_matches(
  photos: [Photo],
  lineup: Lineup,
  roster: Roster,
  positions: [Size],
) -> List<Removal> {
  parallel
    .map(positions.chunks(batch_size).list(), batch => {
      var found = List<Removal>(), screen = Screen(lineup)
      for i, suspects in roster.suspects(photos, batch) {
        if first_match(photos, batch[i], suspects, lineup, edit screen, _ => true)
            is some(removal) {
          found.push(removal)
        }
      }

      found
    })
    .flatten()
}

// Returns a verdict for each photo, which is none unless it's a copy of a nearly blank one.
fn blank_copies(photos: [Photo]) -> List<Removal?> {
  var verdicts = List<Removal?>.filled(photos.size, none), keepers = Map<(Layout, Digest), Size>()
  for at, photo in photos {
    :blank(digest) = photo.picture.look else continue
    keeper = keepers.get_or_insert((photo.picture.layout, digest), at)
    if keeper < at {
      verdicts[at] = Removal { duplicate: at, keeper, way: :same, distance: 0 }
    }
  }

  verdicts
}

// The photos in `from..end` that could still be a copy, or have one.
fn undecided(photos: [Photo], verdicts: [Removal?], from: Size, end: Size) -> List<Size> {
  var positions = List<Size>()
  for at in from..end {
    if verdicts[at] is none and photos[at].picture.look is :detailed(_) { positions.push(at) }
  }

  positions
}

// Settles the photos in `from..end`, none of which is a copy of one that's kept above them.
fn settle_round(
  photos: [Photo],
  edit lineup: Lineup,
  edit verdicts: [Removal?],
  from: Size,
  end: Size,
) {
  round = undecided(photos, verdicts, from, end)
  roster = Roster(photos, round)
  lineup.fill(photos, round)
  var screen = Screen(lineup)

  // Nearly all of the work is here, where it doesn't yet matter which photos are kept.
  for removal in first_matches(photos, lineup, roster, round) {
    verdicts[removal.duplicate] = if verdicts[removal.keeper] is none {
      removal
    } else {
      // Matching a copy isn't enough, so search on for a match that stays.
      first_match(
        photos,
        removal.duplicate,
        roster.suspects(photos, [removal.duplicate])[0],
        lineup,
        edit screen,
        other => other > removal.keeper and verdicts[other] is none,
      )
    }
  }
}

// Settles each photo from `end` on that's a copy of one that's kept in `from..end`.
fn find_later_copies(
  photos: [Photo],
  lineup: Lineup,
  edit verdicts: [Removal?],
  from: Size,
  end: Size,
) {
  kept = Roster(photos, undecided(photos, verdicts, from, end))
  later = undecided(photos, verdicts, end, photos.size)
  for removal in first_matches(photos, lineup, kept, later) {
    verdicts[removal.duplicate] = removal
  }
}

// Goes down the ranked photos, and keeps each one unless it's a copy of one that's already kept.
pub fn removals(photos: [Photo], per_round: RoundSize = round_size) -> List<Removal> {
  tested claim every removal in result { is_justified(removal, photos) }

  // Making every removal still leaves each keeper, and no photo's space is counted twice.
  tested claim every removal in result {
    every other in result { other.duplicate != removal.keeper }
  }

  tested claim every i in 1..result.size { result[i - 1].duplicate < result[i].duplicate }

  var verdicts = blank_copies(photos), lineup = Lineup()
  for from in 0..photos.size by per_round {
    end = min(from + per_round, photos.size)
    settle_round(photos, edit lineup, edit verdicts, from, end)
    if end < photos.size { find_later_copies(photos, lineup, edit verdicts, from, end) }
  }

  verdicts.filter_map(verdict => verdict)
}
