// Chooses which pictures to keep, and which are copies of those.
must only panic explicitly

import ./orientation { Orientation }
import ./picture { Photo, Picture }
import ./roster { Entry }
import ./search { RoundSize, is_contender }
import ./third_check { Answers, ThirdCheck }

spec fn is_no_worse(a: Picture, b: Picture) -> Bool {
  (a_pixels, b_pixels) = (a.layout.width * a.layout.height, b.layout.width * b.layout.height)
  if a_pixels != b_pixels { return a_pixels > b_pixels }
  if a.layout.max_value != b.layout.max_value { return a.layout.max_value > b.layout.max_value }
  a.sharpness >= b.sharpness
}

spec fn may_precede(a: Photo, b: Photo) -> Bool {
  if a.is_original != b.is_original { a.is_original } else { is_no_worse(a.picture, b.picture) }
}

pub spec fn is_ranked(photos: [Photo]) -> Bool {
  every j in 0..photos.size {
    every i in 0..j { may_precede(photos[i], photos[j]) }
  }
}

// Sorts the originals ahead of the rest, and each of those best first. Of equals, the one with the
// shortest name is likeliest to be the oldest.
pub fn rank(edit photos: [Photo]) {
  claim is_ranked(photos) and is_permutation(photos, old photos)

  photos.sort_by(
    photo => (
      not photo.is_original,
      -photo.picture.pixel_count(),
      -photo.picture.depth(),
      -photo.picture.sharpness,
      photo.name.size,
      photo.name[..],
    )
  )
}

// `duplicate` and `keeper` are positions in the ranked list.
pub data Removal { duplicate: Size, keeper: Size, way: Orientation, distance: Int }

// The duplicate isn't an original. It directly matches the keeper, which is ranked above it and is
// at least as large and deep. The distance is the plain count for those two pictures, and is within
// the limit.
pub spec fn is_justified(removal: Removal, photos: [Photo]) -> Bool {
  if not removal.keeper < removal.duplicate < photos.size { return false }
  (mine, theirs) = (photos[removal.duplicate].picture, photos[removal.keeper].picture)
  not photos[removal.duplicate].is_original
    and mine.passes_second_check(theirs, removal.way)
    and theirs.layout.width * theirs.layout.height >= mine.layout.width * mine.layout.height
    and theirs.layout.max_value >= mine.layout.max_value
    and removal.distance == mine.bits_apart(theirs, removal.way)
    and removal.distance <= 40
}

pub spec fn is_removed(at: Int, removals: [Removal]) -> Bool {
  any removal in removals { removal.duplicate == at }
}

// What a user who removes all of these relies on.
pub spec fn are_safe(removals: [Removal], photos: [Photo]) -> Bool {
  (every removal in removals {
    is_justified(removal, photos)
      and not is_removed(removal.keeper, removals)
      and (photos[removal.keeper].is_original
        or is_no_worse(photos[removal.keeper].picture, photos[removal.duplicate].picture))
  }) and every i in 1..removals.size { removals[i - 1].duplicate < removals[i].duplicate }
}

spec fn is_confirmed(removal: Removal, photos: [Photo], answers: Answers) -> Bool {
  search.is_confirmed(photos, answers, removal.duplicate, Entry {
    position: removal.keeper,
    way: removal.way,
  })
}

pub data Advice { removals: List<Removal>, answers: Answers }

// Goes down the ranked photos, and keeps each one unless it's a copy of one that's already kept,
// and at least as large and deep. An original is always kept.
pub fn removals(
  photos: [Photo],
  third_check: ThirdCheck,
  per_round: RoundSize = search.round_size,
) -> Advice {
  claim every removal in result.removals { is_justified(removal, photos) }

  // Making every removal still leaves each keeper, and no photo's space is counted twice.
  claim every removal in result.removals {
    every other in result.removals { other.duplicate != removal.keeper }
  }

  claim every i in 1..result.removals.size {
    result.removals[i - 1].duplicate < result.removals[i].duplicate
  }

  claim if is_ranked(photos) { are_safe(result.removals, photos) }

  // The third check has passed each pair, unless they're nearly blank.
  claim every removal in result.removals { is_confirmed(removal, photos, result.answers) }

  // A nearly blank photo is only ever grouped with one that has the same layout and digest.
  claim every removal in result.removals {
    spec (mine, theirs) = (photos[removal.duplicate].picture, photos[removal.keeper].picture)
    if mine.look is :blank(_) or theirs.look is :blank(_) {
      mine.look is :blank(digest) and theirs.look == :blank(digest) and mine.layout == theirs.layout
    }
  }

  // A photo that shows any color is never grouped with a black-and-white one.
  claim every removal in result.removals {
    spec (mine, theirs) = (photos[removal.duplicate].picture, photos[removal.keeper].picture)
    if mine.look is :detailed(a) and theirs.look is :detailed(b) {
      a.thumbnail.has_color() == b.thumbnail.has_color()
    }
  }

  // Unless it's an original, a photo that matches a kept one above it, which is at least as large
  // and deep, is removed, and goes with the first such one.
  // - A pair that the third check has refused doesn't match.
  // - This leaves out a pair that the estimate misjudges. That it never does is only tested.
  claim every at in 0..photos.size {
    every entry: Entry {
      if entry.position < at
          and is_contender(photos, result.answers, at, entry)
          and not is_removed(entry.position, result.removals) {
        any removal in result.removals {
          removal.duplicate == at and removal.keeper <= entry.position
        }
      }
    }
  }

  // No original is removed.
  claim every at, photo in photos { not (photo.is_original and is_removed(at, result.removals)) }

  // A photo that an original can replace goes with an original that's no worse, whatever its own
  // sharpness and name, and whatever else it matches.
  claim every at in 0..photos.size {
    every entry: Entry {
      if is_ranked(photos)
          and is_contender(photos, result.answers, at, entry)
          and photos[entry.position].is_original {
        any removal in result.removals {
          removal.duplicate == at
            and photos[removal.keeper].is_original
            and is_no_worse(photos[removal.keeper].picture, photos[entry.position].picture)
        }
      }
    }
  }

  done = search.run(photos, per_round, third_check)
  (statuses, answers) = (done.statuses, done.answers)
  var found = List<Removal>()
  for at, status in statuses {
    invariant every removal in found {
      removal.duplicate < at
        and is_justified(removal, photos)
        and is_confirmed(removal, photos, answers)
        and statuses[removal.keeper] is :kept
        and statuses[removal.duplicate] is :removed(_)
    }

    invariant every earlier in 0..at {
      if statuses[earlier] is :removed(entry) {
        any removal in found {
          removal.duplicate == earlier and removal.keeper == entry.position
        }
      }
    }

    prove search.is_final(status, at, statuses, photos, answers)
    :removed(Entry { position, way }) = status else continue
    distance = photos[at].picture.distance_from(photos[position].picture, way)
    found.push(Removal { duplicate: at, keeper: position, way, distance })
  }

  Advice { removals: found, answers }
}
