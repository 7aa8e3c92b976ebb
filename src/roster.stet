// Some pictures in all eight orientations, laid out so that another can be compared with them fast.
import masks
import parallel
import ./distance
import ./fingerprint { Fingerprint }
import ./orientation { Orientation }
import ./panel { Panel, Query, lane_count }
import ./picture { Photo, Picture }
import ./proportions { Shape, Spread }

// The photo at this position in the ranked list, turned one way.
pub data Entry { position: Size, way: Orientation }

// The best photo comes first, and then the first way to turn the duplicate back into it.
fn Entry.order(self) -> Int { 8 * @position + Int(@way.inverse()) }

// As many entries as a panel has lanes.
type Page { panel: Panel, spread: Spread, entries: List<Entry> }

pub type Roster { pages: List<Page> }

// Entries of one shape share their pages, so that a picture can pass over the pages of other
// shapes.
fn shelf(shape: Shape) -> Int { (shape.ratio().ln() * 16.0).round().to_int_clamped() }

// None of the photos at `positions` may be nearly blank.
pub fn Roster.new(photos: [Photo], positions: [Size]) -> Roster {
  prints = parallel.map(positions, at => fingerprint.all_ways(photos[at].picture.detail().print))
  layouts = positions.map(at => photos[at].picture.layout)
  shelves = layouts.map(layout => shelf(Shape(layout)))
  var turns = List<(Size, Orientation)>()
  for way in Orientation.all {
    for member in 0..positions.size { turns.push((member, way)) }
  }

  turns.sort_by_int(((member, way)) => if way.swaps_sides {
    -shelves[member]
  } else {
    shelves[member]
  })

  pages = parallel.map(turns.chunks(lane_count).list(), part => {
    Page {
      panel: Panel(part.map(((member, way)) => prints[member][Int(way)])),
      spread: Spread(part.map(((member, way)) => Shape(layouts[member], way))),
      entries: part.map(((member, way)) => Entry { position: positions[member], way }),
    }
  })

  Roster { pages }
}

// Returns the first entry that `accepts` agrees to. It's only asked about those whose fingerprints
// are close to the picture's, and may not be asked about one that the picture can't be a copy of.
pub simd fn Roster.first_accepted(self, picture: Picture, accepts: fn(Entry) -> Bool) -> Entry? {
  claim if result is some(entry) { accepts(entry) }

  (shape, query) = (Shape(picture.layout), Query(picture.detail().print, distance.limit))
  var first: Entry? = none
  for page in @pages {
    if not page.spread.may_match(shape) { continue }
    for word, near in page.panel.near(query) {
      var left = near
      while left != 0 {
        entry = page.entries[64 * word + masks.first_set_bit(left)]
        left = masks.clear_first_set_bit(left)
        if first is some(best) and best.order() < entry.order() { continue }
        if accepts(entry) { first = entry }
      }
    }
  }

  first
}
