// Chooses which pictures to keep, and which are copies of those.
import parallel
import ./distance { Close, Index }
import ./orientation { Orientation }
import ./picture { Picture }

// Copies seldom differ in over 25 of the 256 bits, and unrelated pictures typically differ in 120.
const max_distance = 40

// A picture and the file that holds it.
pub data Photo { name: Text, file_size: Int, picture: Picture }

spec fn is_no_worse(a: Picture, b: Picture) -> Bool {
  (a_pixels, b_pixels) = (a.layout.width * a.layout.height, b.layout.width * b.layout.height)
  a_pixels > b_pixels or (a_pixels == b_pixels and a.sharpness >= b.sharpness)
}

// Sorts the best first. Of equals, the shortest name is likeliest to be the original's.
pub fn rank(edit photos: [Photo]) {
  claim every j in 0..photos.size {
    every i in 0..j { is_no_worse(photos[i].picture, photos[j].picture) }
  }

  photos.sort_by(
    photo => (
      -photo.picture.pixel_count(),
      -photo.picture.sharpness,
      photo.name.size,
      photo.name[..],
    )
  )
}

// `duplicate` and `keeper` are positions in the ranked list.
pub data Removal { duplicate: Size, keeper: Size, way: Orientation, distance: Int }

// The duplicate directly matches the keeper, which is ranked above it.
spec fn is_justified(removal: Removal, photos: [Photo]) -> Bool {
  removal.keeper < removal.duplicate < photos.size
    and photos[removal.duplicate].picture.is_copy_of(photos[removal.keeper].picture, removal.way)
}

// A query turns the duplicate to look like the keeper, so the duplicate was made by the opposite.
fn way_from_keeper(query: Size) -> Orientation { Orientation.all[query].inverse() }

// Finds the best photo that `duplicate` is a copy of, among those above it from `from` on.
fn first_match(
  photos: [Photo],
  index: Index,
  duplicate: Size,
  from: Size,
  is_eligible: fn(Size) -> Bool,
) -> Removal? {
  claim if result is some(removal) {
    removal.duplicate == duplicate and is_eligible(removal.keeper) and is_justified(removal, photos)
  }

  mine = photos[duplicate].picture
  Close { position, query, distance } = try index.first_accepted(
    mine.prints(),
    max_distance,
    from,
    duplicate,
    close => {
      is_eligible(close.position)
        and mine.is_copy_of(photos[close.position].picture, way_from_keeper(close.query))
    },
  )

  Removal { duplicate, keeper: position, way: way_from_keeper(query), distance }
}

// Goes down the ranked photos, and keeps each one unless it's a copy of one that's already kept.
pub fn removals(photos: [Photo]) -> List<Removal> {
  claim every removal in result { is_justified(removal, photos) }

  // Making every removal still leaves each keeper, and no photo's space is counted twice.
  claim every removal in result {
    every other in result { other.duplicate != removal.keeper }
  }

  claim every i in 1..result.size { result[i - 1].duplicate < result[i].duplicate }

  index = Index(photos.map(photo => photo.picture.prints()[0]))

  // Nearly all of the work is here, where it doesn't yet matter which photos are kept.
  firsts = parallel.filled_by(photos.size, at => first_match(photos, index, at, 0, _ => true))

  var is_kept = List.filled(photos.size, true), found = List<Removal>()
  for at, first in firsts {
    invariant every done in found {
      done.keeper < done.duplicate < at and is_kept[done.keeper] and not is_kept[done.duplicate]
    }

    var removal = first else continue
    if not is_kept[removal.keeper] {
      // Matching a copy isn't enough, so search on for a match that stays.
      removal =
        first_match(photos, index, at, removal.keeper + 1, other => is_kept[other]) else continue
    }

    is_kept[at] = false
    found.push(removal)
  }

  found
}
