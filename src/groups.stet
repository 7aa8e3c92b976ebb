// Chooses which pictures to keep, and which are copies of those.
import parallel
import ./orientation { Orientation }
import ./picture { Photo, Picture }
import ./roster { Entry }
import ./search { RoundSize }

spec fn is_no_worse(a: Picture, b: Picture) -> Bool {
  (a_pixels, b_pixels) = (a.layout.width * a.layout.height, b.layout.width * b.layout.height)
  a_pixels > b_pixels or (a_pixels == b_pixels and a.sharpness >= b.sharpness)
}

// Sorts the best first. Of equals, the shortest name is likeliest to be the original's.
pub fn rank(edit photos: [Photo]) {
  claim every j in 0..photos.size {
    every i in 0..j { is_no_worse(photos[i].picture, photos[j].picture) }
  }

  photos.sort_by(
    photo => (
      -photo.picture.pixel_count(),
      -photo.picture.sharpness,
      photo.name.size,
      photo.name[..],
    )
  )
}

// `duplicate` and `keeper` are positions in the ranked list.
pub data Removal { duplicate: Size, keeper: Size, way: Orientation, distance: Int }

// The duplicate directly matches the keeper, which is ranked above it, and the distance is theirs.
spec fn is_justified(removal: Removal, photos: [Photo]) -> Bool {
  removal.keeper < removal.duplicate < photos.size
    and photos[removal.duplicate].picture.is_copy_of(photos[removal.keeper].picture, removal.way)
    and removal.distance
      == photos[removal.duplicate].picture.bits_apart(photos[removal.keeper].picture, removal.way)
}

// Checks one of the search's matches against the rule itself.
fn confirmed(photos: [Photo], duplicate: Size, found: Entry?) -> Removal? {
  claim (result is none) == (found is none)
  claim if result is some(removal) {
    removal.duplicate == duplicate and is_justified(removal, photos)
  }

  Entry { position, way } = try found
  (mine, theirs) = (photos[duplicate].picture, photos[position].picture)
  if position >= duplicate or not mine.is_copy_of(theirs, way) {
    panic("the search's match is false")
  }

  Removal { duplicate, keeper: position, way, distance: mine.distance_from(theirs, way) }
}

// Goes down the ranked photos, and keeps each one unless it's a copy of one that's already kept.
//
// The search is built for speed, so nothing that it says is taken on trust.
pub fn removals(photos: [Photo], per_round: RoundSize = search.round_size) -> List<Removal> {
  claim every removal in result { is_justified(removal, photos) }

  // Making every removal still leaves each keeper, and no photo's space is counted twice.
  claim every removal in result {
    every other in result { other.duplicate != removal.keeper }
  }

  claim every i in 1..result.size { result[i - 1].duplicate < result[i].duplicate }

  matches = search.matches(photos, per_round)
  verdicts = parallel.filled_by(photos.size, at => confirmed(photos, at, matches[at]))
  var is_kept = List.filled(photos.size, true), found = List<Removal>()
  for at, verdict in verdicts {
    invariant every done in found {
      done.keeper < done.duplicate < at and is_kept[done.keeper] and not is_kept[done.duplicate]
    }

    removal = verdict else continue
    if not is_kept[removal.keeper] { panic("the search matched a photo with one that's removed") }
    is_kept[at] = false
    found.push(removal)
  }

  found
}
