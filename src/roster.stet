// Some photos in all eight orientations, laid out so that others can be compared with them fast.
part proofs/roster

import masks
import parallel
import ./distance
import ./fingerprint { Fingerprint, Fingerprints }
import ./netpbm { Layout }
import ./orientation { Orientation }
import ./outline { Gallery, Outline, Probe, nobody }
import ./panel { Panel, Query, Row, is_set, lane_count }
import ./picture { Photo, Picture, is_detailed }
import ./proportions { Shape, Spread }

// The photo at this position in the ranked list, turned one way.
pub data Entry { position: Size, way: Orientation }

// The best photo comes first, and then the first way to turn the duplicate back into it.
pub fn Entry.order(self) -> Int { 8 * @position + Int(@way.inverse()) }

pub spec fn Entry.is_close_to(self, photos: [Photo], at: Size) -> Bool {
  at < photos.size
    and @position < photos.size
    and photos[at].picture.is_close_to(photos[@position].picture, @way)
}

// The photo at `at` passes the first two checks against this entry, isn't larger or deeper than it,
// and isn't an original.
pub spec fn Entry.can_replace(self, photos: [Photo], at: Size) -> Bool {
  at < photos.size
    and @position < photos.size
    and not photos[at].is_original
    and photos[@position].picture.is_as_large_and_deep_as(photos[at].picture)
    and photos[at].picture.passes_first_two_checks(photos[@position].picture, @way)
}

// The most photos that are compared with a roster at a time.
pub const largest_batch = 128

// As many entries as a panel has lanes. The panel is boxed to line its rows up with the cache.
type Page { entries: List<Entry>, spread: Spread, panel: Box<Panel>, outlines: Gallery }

// A query takes time for each bit that it has set, and pictures that are laid out alike share many.
// So all fingerprints are XORed with a typical one, which changes no distance.
pub type Roster { pages: List<Page>, typical: Fingerprint }

// Entries of one shape share their pages, so that a photo can pass over the pages of other shapes.
fn shelf(shape: Shape) -> Int {
  (shape.ratio().ln() * 16.0).round().to_int_clamped(-999, 999)
}

// Whether it was laid out from these photos.
pub spec fn Roster.is_of(self, photos: [Photo]) -> Bool {
  opaque

  every page in @pages { page.is_of(photos, @typical) }
}

pub spec fn Roster.has(self, entry: Entry) -> Bool {
  opaque

  any page in @pages { page.entries.has(entry) }
}

// One of the photos on a roster, with what its eight entries are made from.
data Member { position: Size, layout: Layout, prints: Fingerprints, outline: Outline }

fn Member.new(photos: [Photo], position: Size) -> Member {
  proved require is_detailed(photos, position)
  claim never panics
  claim result.position == position and result.is_of(photos)

  picture = photos[position].picture
  prints = fingerprint.all_ways(picture.detail().print)
  Member { position, layout: picture.layout, prints, outline: picture.detail().outline }
}

// A member's number, and one way to turn it.
type Turn = (Size, Orientation)

fn shelved_turns(members: [Member]) -> List<Turn> {
  claim never panics
  claim every turn in result { turn.0 < members.size }
  claim every way: Orientation {
    every member in 0..members.size { result.has((member, way)) }
  }

  var turns = List<Turn>()
  for number, way in Orientation.all {
    invariant every turn in turns { turn.0 < members.size }
    invariant every done: Orientation {
      every member in 0..members.size { Int(done) >= number or turns.has((member, done)) }
    }

    for member in 0..members.size { turns.push((member, way)) }
  }

  shelves = members.map(member => shelf(Shape(member.layout)))
  turns.sort_by_int(((member, way)) => shelves[member] * if way.swaps_sides { -1 } else { 1 })
  turns
}

fn Page.new(members: [Member], turns: [Turn], typical: Fingerprint) -> Page {
  proved require turns.size <= lane_count, every turn in turns { turn.0 < members.size }
  claim never panics
  claim result.lays_out(members, turns, typical)

  prints = turns.map(((member, way)) => fingerprint.xor(members[member].prints[Int(way)], typical))
  Page {
    entries: turns.map(((member, way)) => Entry { position: members[member].position, way }),
    spread: Spread(turns.map(((member, way)) => Shape(members[member].layout, way))),
    panel: Box.of(Panel(prints)),
    outlines: Gallery(turns.map(((member, way)) => members[member].outline.oriented(way))),
  }
}

pub fn Roster.new(photos: [Photo], positions: [Size]) -> Roster {
  proved require every at in positions { is_detailed(photos, at) }
  claim never panics
  claim terminates
  claim result.is_of(photos)
  claim every entry: Entry { result.has(entry) == positions.has(entry.position) }

  members = parallel.map(positions, at => Member(photos, at))
  typical = fingerprint.majority(members.first_items(255).map(member => member.prints[0]))
  turns = shelved_turns(members)
  pages = parallel.filled_by(turns.size.ceil_div(lane_count), number => {
    Page(members, turns.chunk_up_to(number, lane_count), typical)
  })

  roster = Roster { pages, typical }
  proof pages_have_all(roster, photos, positions, members, turns)
  roster
}

// The photos of a batch, ready to be compared with a page.
data Seekers { spreads: List<Spread>, queries: List<Query>, probes: List<Probe> }

fn Seekers.new(photos: [Photo], batch: [Size], typical: Fingerprint) -> Seekers {
  proved require every at in batch { is_detailed(photos, at) }
  claim never panics
  claim result.spreads.size == batch.size
  claim result.queries.size == batch.size and result.probes.size == batch.size
  claim result.are_of(photos, batch, typical)

  Seekers {
    spreads: batch.map(at => Spread([Shape(photos[at].picture.layout)])),
    queries: batch.map(
      at => Query(fingerprint.xor(photos[at].picture.detail().print, typical), distance.limit)
    ),
    probes: batch.map(at => Probe(photos[at].picture.detail().outline)),
  }
}

// Lists the seekers whose shapes may be on the page, and returns how many there are.
inline fn Page.list_shaped(self, spreads: [Spread], edit owners: [u32]) -> Int {
  proved require spreads.size == owners.size and owners.size <= largest_batch
  claim never panics
  claim every i in 0..result { owners[i] < spreads.size }
  claim 0 <= result <= owners.size
  claim every owner, spread in spreads {
    if spread.has_match_in(@spread) { is_listed(owner, owners, result) }
  }

  var count = 0
  for owner, spread in spreads {
    owners[count] = u32(owner)
    count += Int(spread.may_match(@spread))
  }

  count
}

// Of the first `count` owners, keeps those that are near some lane, and notes those lanes.
inline fn Page.keep_near(
  self,
  queries: [Query],
  count: Int,
  edit owners: [u32],
  edit rows: [Row],
) -> Int {
  proved require 0 <= count <= owners.size and count <= rows.size
  proved require every i in 0..count { owners[i] < queries.size }
  claim never panics
  claim 0 <= result <= owners.size and result <= rows.size
  claim every i in 0..result { @has_near_lanes(queries, owners[i], rows[i]) }
  claim every i in 0..count {
    if @is_near_any(queries, (old owners)[i]) { is_listed((old owners)[i], owners, result) }
  }

  var kept = 0
  for i in 0..count {
    invariant every later in i..count { owners[later] == (old owners)[later] }

    row = @panel.near(queries[owners[i]])
    (owners[kept], rows[kept]) = (owners[i], row)
    kept += Int(row != [0; 8])
  }

  kept
}

// The lanes of a page that are near each photo of a batch. They're in groups of eight, which belong
// to one photo each, so that all their outlines can be compared in a loop with no branches.
type NearLanes { lanes: List<u16>, owners: List<u32>, group_count: Size = 0 }

const most_groups = lane_count / 8

fn NearLanes.new(batch_size: Size) -> NearLanes {
  proved require batch_size <= largest_batch
  claim never panics
  claim result.has_room_for(batch_size)

  NearLanes {
    lanes: List.filled(batch_size * lane_count + panel.overrun, u16(0)),
    owners: List.filled(batch_size * most_groups, u32(0)),
  }
}

// Lists a row's lanes, and pads them to a whole group. Returns the number of groups.
inline fn list_in_groups(near: Row, edit room: [u16]) -> Int {
  proved require room.size == lane_count + panel.overrun
  claim never panics
  claim every group in 0..result { room[8 * group] != nobody }
  claim 0 <= result <= most_groups and 8 * result <= room.size
  claim every at in 0..8 * result { room[at] == nobody or is_set(near, room[at]) }
  claim every lane in 0..lane_count {
    if is_set(near, lane) {
      any at in 0..8 * result { room[at] == lane }
    }
  }

  count = panel.list_set_bits(near, edit room)
  room[count..][..8].fill(nobody)
  count.ceil_div(8)
}

inline fn NearLanes.add(edit self, owner: u32, near: Row) {
  proved require 8 * @group_count + lane_count + panel.overrun <= @lanes.size
  proved require @group_count + most_groups <= @owners.size
  claim never panics
  claim @lanes.size == old @lanes.size and @owners.size == old @owners.size
  claim @group_count <= old @group_count + most_groups
  claim every who in 0..1 << 32 {
    every lane in 0..lane_count {
      @has(who, lane) == ((old self).has(who, lane) or (who == owner and is_set(near, lane)))
    }
  }

  claim if (old self).is_whole() { @is_whole() }

  spec before = self
  groups = list_in_groups(near, edit @lanes[8 * @group_count..][..lane_count + panel.overrun])
  spec room = @lanes[8 * @group_count..][..lane_count + panel.overrun]
  @owners[@group_count..][..most_groups].fill(owner)
  @group_count += groups
  proof groups_are_added(before, self, room, owner, near)
}

inline fn NearLanes.refill(edit self, owners: [u32], rows: [Row], count: Int) {
  proved require @has_room_for(count)
  claim never panics
  claim @lanes.size == old @lanes.size and @owners.size == old @owners.size
  claim @group_count <= most_groups * count
  proved require 0 <= count <= owners.size and count <= rows.size
  claim @is_whole()
  claim every who in 0..1 << 32 {
    every lane in 0..lane_count {
      @has(who, lane) == any i in 0..count { owners[i] == who and is_set(rows[i], lane) }
    }
  }

  @group_count = 0
  for i in 0..count { @add(owners[i], rows[i]) }
}

// Sets a bit for each of the near lanes whose outline may agree, and clears a word after those.
inline fn Page.flag_agreeing(self, probes: [Probe], near: NearLanes, edit flags: [u8]) {
  proved require near.is_whole(), near.group_count + 8 <= flags.size
  proved require every group in 0..near.group_count { near.owners[group] < probes.size }
  claim never panics
  claim every group in 0..near.group_count { @has_flags(probes, near, group, flags[group]) }
  claim every group in near.group_count..near.group_count + 8 { flags[group] == 0 }

  for group in 0..near.group_count {
    flags[group] = @outlines.may_agree(probes[near.owners[group]], near.lanes.chunk(group, 8))
  }

  flags[near.group_count..][..8].fill(0)
}

// Adds the entry of each flagged lane to its owner's list.
inline fn Page.add_flagged(self, near: NearLanes, flags: [u8], edit suspects: [List<Entry>]) {
  proved require near.group_count + 8 <= flags.size
  proved require every at in 0..64 * near.group_count.ceil_div(8) {
    if is_flagged(flags, at) { @is_in_range(near, at, suspects.size) }
  }

  claim never panics
  spec end = 64 * near.group_count.ceil_div(8)
  claim @are_added(near, flags, end, old suspects, suspects)

  for word in 0..near.group_count.ceil_div(8) {
    var left = flags.load_le64(8 * word)
    proof word_has_flags(flags, word)
    spec var from = 0
    while left != 0 {
      invariant 0 <= from <= 64
      invariant every k in 0..64 {
        has_bit(left, k) == (k >= from and is_flagged(flags, 64 * word + k))
      }

      spec before = suspects
      at = 64 * word + masks.first_set_bit(left)
      proof unflagged_add_nothing(self, near, flags, 64 * word + from, at, old suspects, suspects)
      left = masks.clear_first_set_bit(left)
      suspects[near.owners[at / 8]].push(@entries[near.lanes[at]])
      proof one_more_is_added(self, near, flags, at, old suspects, before, suspects)
      spec from = at - 64 * word + 1
    }
  }
}

// For each of the photos at `batch`, lists the entries whose fingerprints are close to its own. It
// leaves out most of those whose shapes or outlines don't match, and no others.
//
// A page is compared with the whole batch while it's in the cache, a stage at a time. A stage
// stores every result and counts only those that pass, since a branch on them couldn't be
// predicted.
pub simd fn Roster.suspects(self, photos: [Photo], batch: [Size]) -> List<List<Entry>> {
  proved require @is_of(photos), batch.size <= largest_batch
  proved require every at in batch { is_detailed(photos, at) }
  claim never panics
  claim terminates
  claim result.size == batch.size
  claim every i, at in batch { @are_suspects(result[i], photos, at) }

  seekers = Seekers(photos, batch, @typical)
  var suspects = List.filled(batch.size, List<Entry>()), near = NearLanes(batch.size)
  var owners = List.filled(batch.size, u32(0)), rows = List.filled(batch.size, [u64(0); 8])
  var flags = List.filled(batch.size * most_groups + 8, u8(0))
  for number, page in @pages {
    invariant every i, at in batch { @are_suspects_before(number, suspects[i], photos, at) }

    shaped_count = page.list_shaped(seekers.spreads, edit owners)
    spec shaped = owners[..shaped_count]
    near_count = page.keep_near(seekers.queries, shaped_count, edit owners, edit rows)
    near.refill(owners, rows, near_count)
    proof near_lanes_are_listed(page, seekers, shaped, owners, rows, near_count, near)
    proof owners_are_seekers(page, seekers, near)
    page.flag_agreeing(seekers.probes, near, edit flags)
    proof flagged_are_near(page, seekers, near, flags)
    spec before = suspects
    page.add_flagged(near, flags, edit suspects)
    prove every i, at in batch { @are_suspects_before(number + 1, suspects[i], photos, at) } by {
      page_adds_its_suspects(page, seekers, near, flags, before, suspects, i)
      one_more_page(self, number, photos, batch, seekers, i, before[i], suspects[i])
    }
  }

  prove every i, at in batch { @are_suspects(suspects[i], photos, at) } by {
    all_pages_are_done(self, suspects[i], photos, at)
  }

  suspects
}

// Each suspect is on the roster and within the limit, and no entry that can replace the photo is
// left out.
pub spec fn Roster.are_suspects(self, suspects: [Entry], photos: [Photo], at: Size) -> Bool {
  (every entry in suspects { @has(entry) and entry.is_close_to(photos, at) })
    and every entry: Entry {
      if @has(entry) and entry.can_replace(photos, at) { suspects.has(entry) }
    }
}
