// Some photos in all eight orientations, laid out so that others can be compared with them fast.
import masks
import parallel
import ./distance
import ./fingerprint { Fingerprint }
import ./orientation { Orientation }
import ./outline { Gallery, Probe }
import ./panel { Panel, Query, Row, lane_count }
import ./picture { Photo }
import ./proportions { Shape, Spread }

// The photo at this position in the ranked list, turned one way.
pub data Entry { position: Size, way: Orientation }

// The best photo comes first, and then the first way to turn the duplicate back into it.
pub fn Entry.order(self) -> Int { 8 * @position + Int(@way.inverse()) }

// As many entries as a panel has lanes. The panel is boxed to line its rows up with the cache.
type Page { entries: List<Entry>, spread: Spread, panel: Box<Panel>, outlines: Gallery }

// A query takes time for each bit that it has set, and pictures that are laid out alike share many.
// So all fingerprints are XORed with a typical one, which changes no distance.
pub type Roster { pages: List<Page>, typical: Fingerprint }

// Entries of one shape share their pages, so that a photo can pass over the pages of other shapes.
fn shelf(shape: Shape) -> Int { (shape.ratio().ln() * 16.0).round().to_int_clamped() }

// None of the photos at `positions` may be nearly blank.
pub fn Roster.new(photos: [Photo], positions: [Size]) -> Roster {
  prints = parallel.map(positions, at => fingerprint.all_ways(photos[at].picture.detail().print))
  outlines = positions.map(at => photos[at].picture.detail().outline)
  layouts = positions.map(at => photos[at].picture.layout)
  shelves = layouts.map(layout => shelf(Shape(layout)))
  typical = fingerprint.majority(prints.first_items(255).map(ways => ways[0]))
  var turns = List<(Size, Orientation)>()
  for way in Orientation.all {
    for member in 0..positions.size { turns.push((member, way)) }
  }

  turns.sort_by_int(((member, way)) => shelves[member] * if way.swaps_sides { -1 } else { 1 })
  pages = parallel.map(turns.chunks(lane_count).list(), part => {
    Page {
      entries: part.map(((member, way)) => Entry { position: positions[member], way }),
      spread: Spread(part.map(((member, way)) => Shape(layouts[member], way))),
      panel: Box.of(
        Panel(part.map(((member, way)) => fingerprint.xor(prints[member][Int(way)], typical)))
      ),
      outlines: Gallery(part.map(((member, way)) => outlines[member].oriented(way))),
    }
  })

  Roster { pages, typical }
}

// The lanes of a page that are near each photo of a batch. They're in groups of eight, which belong
// to one photo each, so that all their outlines can be compared in a loop with no branches.
type NearLanes { lanes: List<u16>, owners: List<u32>, group_count: Size = 0 }

const most_groups = lane_count / 8

fn NearLanes.new(batch_size: Size) -> NearLanes {
  NearLanes {
    lanes: List.filled(batch_size * lane_count + panel.overrun, u16(0)),
    owners: List.filled(batch_size * most_groups, u32(0)),
  }
}

inline fn NearLanes.add(edit self, owner: u32, near: Row) {
  edit room = @lanes[8 * @group_count..][..lane_count + panel.overrun]
  count = panel.list_set_bits(near, edit room)
  room[count..][..8].fill(outline.nobody)
  @owners[@group_count..][..most_groups].fill(owner)
  @group_count += count.ceil_div(8)
}

// For each of the photos at `batch`, lists the entries whose fingerprints are close to its own. It
// leaves out most of those whose shapes or outlines don't match, and no others.
//
// A page is compared with the whole batch while it's in the cache, a stage at a time. A stage
// stores every result and counts only those that pass, since a branch on them couldn't be
// predicted.
pub simd fn Roster.suspects(self, photos: [Photo], batch: [Size]) -> List<List<Entry>> {
  spreads = batch.map(at => Spread([Shape(photos[at].picture.layout)]))
  queries = batch.map(
    at => Query(fingerprint.xor(photos[at].picture.detail().print, @typical), distance.limit)
  )
  probes = batch.map(at => Probe(photos[at].picture.detail().outline))
  var suspects = List.filled(batch.size, List<Entry>()), near = NearLanes(batch.size)
  var owners = List.filled(batch.size, u32(0)), rows = List.filled(batch.size, [u64(0); 8])
  var agreeing = List.filled(batch.size * most_groups + 8, u8(0))
  for page in @pages {
    var shaped_count = 0, near_count = 0
    for owner, spread in spreads {
      owners[shaped_count] = u32(owner)
      shaped_count += Int(spread.may_match(page.spread))
    }

    for i in 0..shaped_count {
      row = page.panel.near(queries[owners[i]])
      (owners[near_count], rows[near_count]) = (owners[i], row)
      near_count += Int(row != [0; 8])
    }

    near.group_count = 0
    for i in 0..near_count { near.add(owners[i], rows[i]) }
    for group in 0..near.group_count {
      probe = probes[near.owners[group]]
      agreeing[group] = page.outlines.may_agree(probe, near.lanes.chunk(group, 8))
    }

    agreeing[near.group_count..][..8].fill(0)
    for from in 0..near.group_count by 8 {
      var left = agreeing.load_le64(from)
      while left != 0 {
        at = 8 * from + masks.first_set_bit(left)
        left = masks.clear_first_set_bit(left)
        suspects[near.owners[at / 8]].push(page.entries[near.lanes[at]])
      }
    }
  }

  suspects
}
