// Chooses which pictures to keep, and which are copies of those.
must only panic explicitly

import ./orientation { Orientation }
import ./picture { Photo, Picture, is_detailed }
import ./roster { Entry }
import ./screen { is_findable }
import ./search { RoundSize, Status }
import ./third_check { ThirdCheck }

spec fn is_no_worse(a: Picture, b: Picture) -> Bool {
  (a_pixels, b_pixels) = (a.layout.width * a.layout.height, b.layout.width * b.layout.height)
  if a_pixels != b_pixels { return a_pixels > b_pixels }
  if a.layout.max_value != b.layout.max_value { return a.layout.max_value > b.layout.max_value }
  a.sharpness >= b.sharpness
}

spec fn may_precede(a: Photo, b: Photo) -> Bool {
  if a.is_original != b.is_original { a.is_original } else { is_no_worse(a.picture, b.picture) }
}

pub spec fn is_ranked(photos: [Photo]) -> Bool {
  every j in 0..photos.size {
    every i in 0..j { may_precede(photos[i], photos[j]) }
  }
}

// Sorts the originals ahead of the rest, and each of those best first. Of equals, the one with the
// shortest name is likeliest to be the oldest.
pub fn rank(edit photos: [Photo]) {
  claim is_ranked(photos) and is_permutation(photos, old photos)

  photos.sort_by(
    photo => (
      not photo.is_original,
      -photo.picture.pixel_count(),
      -photo.picture.depth(),
      -photo.picture.sharpness,
      photo.name.size,
      photo.name[..],
    )
  )
}

// `duplicate` and `keeper` are positions in the ranked list.
pub data Removal { duplicate: Size, keeper: Size, way: Orientation, distance: Int }

// The duplicate isn't an original. It directly matches the keeper, which is ranked above it and is
// at least as large and deep. The distance is the plain count for those two pictures, and is within
// the limit.
pub spec fn is_justified(removal: Removal, photos: [Photo]) -> Bool {
  if not removal.keeper < removal.duplicate < photos.size { return false }
  (mine, theirs) = (photos[removal.duplicate].picture, photos[removal.keeper].picture)
  not photos[removal.duplicate].is_original
    and mine.passes_second_check(theirs, removal.way)
    and theirs.layout.width * theirs.layout.height >= mine.layout.width * mine.layout.height
    and theirs.layout.max_value >= mine.layout.max_value
    and removal.distance == mine.bits_apart(theirs, removal.way)
    and removal.distance <= 40
}

pub spec fn is_removed(at: Int, removals: [Removal]) -> Bool {
  any removal in removals { removal.duplicate == at }
}

// What a user who removes all of these relies on.
pub spec fn are_safe(removals: [Removal], photos: [Photo]) -> Bool {
  (every removal in removals {
    is_justified(removal, photos)
      and not is_removed(removal.keeper, removals)
      and (photos[removal.keeper].is_original
        or is_no_worse(photos[removal.keeper].picture, photos[removal.duplicate].picture))
  }) and every i in 1..removals.size { removals[i - 1].duplicate < removals[i].duplicate }
}

// The search asked the third check about this pair, and got that answer.
spec fn was_answered(at: Size, entry: Entry, passes: Bool) -> Bool {
  any search.run returned done { done.answers.has(at, entry, passes) }
}

// The pair passes all three checks. A nearly blank one needs no third.
spec fn is_confirmed(removal: Removal, photos: [Photo]) -> Bool {
  spec (at, entry) = (removal.duplicate, Entry { position: removal.keeper, way: removal.way })
  entry.can_replace(photos, at) and (was_answered(at, entry, true) or not is_detailed(photos, at))
}

// The pair passes the first two checks, and the third hasn't refused it.
spec fn is_contender(photos: [Photo], at: Size, entry: Entry) -> Bool {
  is_findable(photos, at, entry) and not was_answered(at, entry, false)
}

// Goes down the ranked photos, and keeps each one unless it's a copy of one that's already kept,
// and at least as large and deep. An original is always kept.
pub fn removals(
  photos: [Photo],
  third_check: ThirdCheck,
  per_round: RoundSize = search.round_size,
) -> List<Removal> {
  claim every removal in result { is_justified(removal, photos) }

  // Making every removal still leaves each keeper, and no photo's space is counted twice.
  claim every removal in result {
    every other in result { other.duplicate != removal.keeper }
  }

  claim every i in 1..result.size { result[i - 1].duplicate < result[i].duplicate }

  claim if is_ranked(photos) { are_safe(result, photos) }

  // The third check has passed each pair, unless they're nearly blank.
  claim every removal in result { is_confirmed(removal, photos) }

  // A nearly blank photo is only ever grouped with one that has the same layout and digest.
  claim every removal in result {
    spec (mine, theirs) = (photos[removal.duplicate].picture, photos[removal.keeper].picture)
    if mine.look is :blank(_) or theirs.look is :blank(_) {
      mine.look is :blank(digest) and theirs.look == :blank(digest) and mine.layout == theirs.layout
    }
  }

  // A photo that shows any color is never grouped with a black-and-white one.
  claim every removal in result {
    spec (mine, theirs) = (photos[removal.duplicate].picture, photos[removal.keeper].picture)
    if mine.look is :detailed(a) and theirs.look is :detailed(b) {
      a.thumbnail.has_color() == b.thumbnail.has_color()
    }
  }

  // Unless it's an original, a photo that matches a kept one above it, which is at least as large
  // and deep, is removed, and goes with the first such one.
  // - A pair that the third check has refused doesn't match.
  // - This leaves out a pair that the estimate misjudges. That it never does is only tested.
  claim every at in 0..photos.size {
    every entry: Entry {
      if entry.position < at
          and is_contender(photos, at, entry)
          and not is_removed(entry.position, result) {
        any removal in result { removal.duplicate == at and removal.keeper <= entry.position }
      }
    }
  }

  // No original is removed.
  claim every at, photo in photos { not (photo.is_original and is_removed(at, result)) }

  // A photo that an original can replace goes with an original that's no worse, whatever its own
  // sharpness and name, and whatever else it matches.
  claim every at in 0..photos.size {
    every entry: Entry {
      if is_ranked(photos)
          and is_contender(photos, at, entry)
          and photos[entry.position].is_original {
        any removal in result {
          removal.duplicate == at
            and photos[removal.keeper].is_original
            and is_no_worse(photos[removal.keeper].picture, photos[entry.position].picture)
        }
      }
    }
  }

  done = search.run(photos, per_round, third_check)
  found = removals_in(done.statuses, photos)

  // This keeps the proof fast.
  prove every removal in found {
    done.statuses[removal.keeper] is :kept and done.statuses[removal.duplicate] is :removed(_)
  }

  found
}

fn removals_in(statuses: [Status], photos: [Photo]) -> List<Removal> {
  proved require statuses.size == photos.size
  proved require every status in statuses {
    if status is :removed(entry) { entry.position < photos.size }
  }

  claim every removal in result { is_taken_from(removal, statuses, photos) }
  claim every i in 1..result.size { result[i - 1].duplicate < result[i].duplicate }
  claim every at, status in statuses {
    if status is :removed(entry) {
      any removal in result { removal.duplicate == at and removal.keeper == entry.position }
    }
  }

  var found = List<Removal>()
  for at, status in statuses {
    :removed(Entry { position, way }) = status else continue
    distance = photos[at].picture.distance_from(photos[position].picture, way)
    found.push(Removal { duplicate: at, keeper: position, way, distance })
  }

  found
}

spec fn is_taken_from(removal: Removal, statuses: [Status], photos: [Photo]) -> Bool {
  Removal { duplicate, keeper, way, distance } = removal
  max(duplicate, keeper) < min(statuses.size, photos.size)
    and statuses[duplicate] == :removed(Entry { position: keeper, way })
    and distance == photos[duplicate].picture.bits_apart(photos[keeper].picture, way)
}
