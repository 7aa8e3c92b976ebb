part of roster

// ---- What a roster holds

// `masked` is `print`, turned that way and XORed with `typical`.
spec fn is_masked(
  masked: Fingerprint,
  print: Fingerprint,
  way: Orientation,
  typical: Fingerprint,
) -> Bool {
  opaque

  every area in 0..fingerprint.bit_count {
    fingerprint.is_light(masked, area)
      == (fingerprint.is_light_when_turned(print, way, area) != fingerprint.is_light(typical, area))
  }
}

spec fn is_xor(both: Fingerprint, a: Fingerprint, b: Fingerprint) -> Bool {
  opaque

  every area in 0..fingerprint.bit_count {
    fingerprint.is_light(both, area)
      == (fingerprint.is_light(a, area) != fingerprint.is_light(b, area))
  }
}

spec fn Member.is_of(self, photos: [Photo]) -> Bool {
  @position < photos.size
    and photos[@position].picture.look is :detailed(detail)
    and @layout == photos[@position].picture.layout
    and @outline == detail.outline
    and every way: Orientation { fingerprint.is_turned(@prints[Int(way)], detail.print, way) }
}

spec fn Page.is_even(self) -> Bool {
  @spread.shapes.size == @entries.size
    and @panel.prints.size == @entries.size
    and @outlines.outlines.size == @entries.size
}

spec fn Page.lays_out(self, members: [Member], turns: [Turn], typical: Fingerprint) -> Bool {
  opaque

  @is_even() and @entries.size == turns.size and every lane, turn in turns {
    turn.0 < members.size
      and @entries[lane] == Entry { position: members[turn.0].position, way: turn.1 }
      and @spread.shapes[lane] == Shape(members[turn.0].layout, turn.1)
      and @outlines.outlines[lane] == members[turn.0].outline.oriented(turn.1)
      and is_xor(@panel.prints[lane], members[turn.0].prints[Int(turn.1)], typical)
  }
}

spec fn Page.shows(self, lane: Int, photos: [Photo], typical: Fingerprint) -> Bool {
  opaque

  if not (@is_even() and 0 <= lane < @entries.size) { return false }
  Entry { position, way } = @entries[lane]
  position < photos.size
    and photos[position].picture.look is :detailed(detail)
    and @spread.shapes[lane] == Shape(photos[position].picture.layout, way)
    and @outlines.outlines[lane] == detail.outline.oriented(way)
    and is_masked(@panel.prints[lane], detail.print, way, typical)
}

spec fn Page.is_of(self, photos: [Photo], typical: Fingerprint) -> Bool {
  @is_even() and every lane in 0..@entries.size { @shows(lane, photos, typical) }
}

proof fn page_is_of(
  page: Page,
  photos: [Photo],
  members: [Member],
  turns: [Turn],
  typical: Fingerprint,
) {
  require page.lays_out(members, turns, typical), every member in members { member.is_of(photos) }
  claim page.is_of(photos, typical) and page.entries.size == turns.size
  claim every lane, turn in turns {
    turn.0 < members.size
      and page.entries[lane] == Entry { position: members[turn.0].position, way: turn.1 }
  }

  prove every lane in 0..page.entries.size { page.shows(lane, photos, typical) } by {
    (member, way) = (members[turns[lane].0], turns[lane].1)
    prove member.is_of(photos)
  }
}

spec fn turns_on(turns: [Turn], page: Int) -> [Turn] {
  if page < 0 or lane_count * page > turns.size { return [] }
  turns[lane_count * page..min(lane_count * page + lane_count, turns.size)]
}

proof fn pages_have_all(
  roster: Roster,
  photos: [Photo],
  positions: [Size],
  members: [Member],
  turns: [Turn],
) {
  require members.size == positions.size
  require every i, member in members { member.position == positions[i] and member.is_of(photos) }
  require every way: Orientation {
    every member in 0..members.size { turns.has((member, way)) }
  }

  require roster.pages.size == turns.size.ceil_div(lane_count)
  require every number, page in roster.pages {
    page.lays_out(members, turns_on(turns, number), roster.typical)
  }

  claim roster.is_of(photos)
  claim every entry: Entry { roster.has(entry) == positions.has(entry.position) }

  prove every number, page in roster.pages {
    page.is_of(photos, roster.typical)
      and every entry in page.entries { positions.has(entry.position) }
  } by {
    page_is_of(page, photos, members, turns_on(turns, number), roster.typical)
  }

  prove every at, turn in turns {
    turn.0 < positions.size and roster.has(Entry { position: positions[turn.0], way: turn.1 })
  } by {
    (number, lane) = (at / lane_count, at % lane_count)
    page_is_of(roster.pages[number], photos, members, turns_on(turns, number), roster.typical)
  }
}

// ---- The stages on one page

spec fn Seekers.shows(self, i: Int, picture: Picture, typical: Fingerprint) -> Bool {
  0 <= i < @spreads.size
    and i < @queries.size
    and i < @probes.size
    and picture.look is :detailed(detail)
    and @spreads[i].shapes == [Shape(picture.layout)]
    and @queries[i].limit == 40
    and is_xor(@queries[i].print, detail.print, typical)
    and @probes[i].outline == detail.outline
}

spec fn Seekers.are_of(self, photos: [Photo], batch: [Size], typical: Fingerprint) -> Bool {
  opaque

  every i, at in batch { at < photos.size and @shows(i, photos[at].picture, typical) }
}

spec fn is_listed(owner: Int, owners: [u32], count: Int) -> Bool {
  any i in 0..min(count, owners.size) { owners[i] == owner }
}

spec fn Page.is_near(self, queries: [Query], owner: Int, lane: Int) -> Bool {
  opaque

  0 <= owner < queries.size
    and 0 <= lane < @panel.prints.size
    and distance.plain_count(queries[owner].print, @panel.prints[lane]) <= queries[owner].limit
}

spec fn Page.is_near_any(self, queries: [Query], owner: Int) -> Bool {
  opaque

  any lane in 0..lane_count { @is_near(queries, owner, lane) }
}

spec fn Page.has_near_lanes(self, queries: [Query], owner: Int, row: Row) -> Bool {
  opaque

  every lane in 0..lane_count { is_set(row, lane) == @is_near(queries, owner, lane) }
}

// Its groups are all there, and each has a lane, and then lanes or `nobody`.
spec fn NearLanes.is_whole(self) -> Bool {
  8 * @group_count <= @lanes.size
    and @group_count <= @owners.size
    and (every at in 0..8 * @group_count { @lanes[at] <= nobody })
    and every group in 0..@group_count { @lanes[8 * group] != nobody }
}

spec fn NearLanes.has_room_for(self, rows: Int) -> Bool {
  rows * lane_count + panel.overrun <= @lanes.size and rows * most_groups <= @owners.size
}

spec fn NearLanes.has_at(self, at: Int, owner: Int, lane: Int) -> Bool {
  0 <= at < @lanes.size
    and at / 8 < @owners.size
    and @lanes[at] == lane
    and @owners[at / 8] == owner
}

spec fn NearLanes.has(self, owner: Int, lane: Int) -> Bool {
  opaque

  any at in 0..8 * @group_count { @has_at(at, owner, lane) }
}

proof fn groups_are_added(before: NearLanes, near: NearLanes, room: [u16], owner: u32, row: Row) {
  spec (from, to) = (8 * before.group_count, 8 * near.group_count)

  require from <= to <= near.lanes.size, near.group_count <= near.owners.size
  require before.lanes.size == near.lanes.size, before.owners.size == near.owners.size
  require every at in 0..from { near.lanes[at] == before.lanes[at] }
  require every group in 0..before.group_count { near.owners[group] == before.owners[group] }
  require every group in before.group_count..near.group_count { near.owners[group] == owner }
  require from + room.size <= near.lanes.size, room == near.lanes[from..from + room.size]
  require to - from <= room.size
  require every at in 0..to - from { room[at] == nobody or is_set(row, room[at]) }
  require every lane in 0..lane_count {
    if is_set(row, lane) {
      any at in 0..to - from { room[at] == lane }
    }
  }

  claim every who in 0..1 << 32 {
    every lane in 0..lane_count {
      near.has(who, lane) == (before.has(who, lane) or (who == owner and is_set(row, lane)))
    }
  }
}

// Just the near lanes are listed, for every seeker whose shape is on the page.
spec fn Page.has_near_lanes_in(self, seekers: Seekers, near: NearLanes) -> Bool {
  opaque

  every owner in 0..1 << 32 {
    every lane in 0..lane_count {
      if near.has(owner, lane) { @is_near(seekers.queries, owner, lane) }
    }
  }
    and every owner, spread in seekers.spreads {
      every lane in 0..lane_count {
        if spread.has_match_in(@spread) and @is_near(seekers.queries, owner, lane) {
          near.has(owner, lane)
        }
      }
    }
}

proof fn near_lanes_are_listed(
  page: Page,
  seekers: Seekers,
  shaped: [u32],
  owners: [u32],
  rows: [Row],
  count: Int,
  near: NearLanes,
) {
  require 0 <= count <= owners.size, count <= rows.size
  require every owner, spread in seekers.spreads {
    if spread.has_match_in(page.spread) { is_listed(owner, shaped, shaped.size) }
  }

  require every i in 0..count { page.has_near_lanes(seekers.queries, owners[i], rows[i]) }
  require every owner in shaped {
    if page.is_near_any(seekers.queries, owner) { is_listed(owner, owners, count) }
  }

  require every who in 0..1 << 32 {
    every lane in 0..lane_count {
      near.has(who, lane) == any i in 0..count { owners[i] == who and is_set(rows[i], lane) }
    }
  }

  claim page.has_near_lanes_in(seekers, near)

  prove every i in 0..count {
    every lane in 0..lane_count {
      is_set(rows[i], lane) == page.is_near(seekers.queries, owners[i], lane)
    }
  }

  prove every owner, spread in seekers.spreads {
    every lane in 0..lane_count {
      if spread.has_match_in(page.spread) and page.is_near(seekers.queries, owner, lane) {
        near.has(owner, lane)
      }
    }
  }
}

spec fn Page.agrees(self, probes: [Probe], owner: Int, lane: Int) -> Bool {
  0 <= owner < probes.size
    and 0 <= lane < @outlines.outlines.size
    and outline.agree(probes[owner].outline, @outlines.outlines[lane])
}

spec fn Page.has_flags(self, probes: [Probe], near: NearLanes, group: Int, flags: u8) -> Bool {
  opaque

  0 <= group < near.owners.size and 8 * group + 8 <= near.lanes.size and every k in 0..8 {
    spec lane = near.lanes[8 * group + k]
    if has_bit(flags, k) { lane != nobody } else { not @agrees(probes, near.owners[group], lane) }
  }
}

spec fn is_flagged(flags: [u8], at: Int) -> Bool {
  opaque

  0 <= at < 8 * flags.size and has_bit(flags[at / 8], at % 8)
}

proof fn word_has_flags(flags: [u8], word: Int) {
  require 0 <= word, 8 * word + 8 <= flags.size
  claim every k in 0..64 {
    has_bit(flags.load_le64(8 * word), k) == is_flagged(flags, 64 * word + k)
  }
}

spec fn Page.flags_at(
  self,
  near: NearLanes,
  flags: [u8],
  at: Int,
  owner: Int,
  entry: Entry,
) -> Bool {
  is_flagged(flags, at)
    and 0 <= at < near.lanes.size
    and near.has_at(at, owner, near.lanes[at])
    and @entries.get(near.lanes[at]) == entry
}

// Each list has gained just the entries that are flagged for it below `end`.
spec fn Page.are_added(
  self,
  near: NearLanes,
  flags: [u8],
  end: Int,
  before: [List<Entry>],
  lists: [List<Entry>],
) -> Bool {
  lists.size == before.size and every owner in 0..lists.size {
    every entry: Entry {
      lists[owner].has(entry)
        == (before[owner].has(entry)
          or any at in 0..end { @flags_at(near, flags, at, owner, entry) })
    }
  }
}

proof fn unflagged_add_nothing(
  page: Page,
  near: NearLanes,
  flags: [u8],
  from: Int,
  to: Int,
  before: [List<Entry>],
  lists: [List<Entry>],
) {
  require 0 <= from <= to, page.are_added(near, flags, from, before, lists)
  require every at in from..to { not is_flagged(flags, at) }
  claim page.are_added(near, flags, to, before, lists)
}

proof fn one_more_is_added(
  page: Page,
  near: NearLanes,
  flags: [u8],
  at: Int,
  first: [List<Entry>],
  before: [List<Entry>],
  lists: [List<Entry>],
) {
  require 0 <= at < near.lanes.size, at / 8 < near.owners.size, is_flagged(flags, at)
  require near.lanes[at] < page.entries.size, near.owners[at / 8] < before.size
  require page.are_added(near, flags, at, first, before), lists.size == before.size
  require every owner in 0..lists.size {
    lists[owner]
      == if owner == near.owners[at / 8] {
        before[owner] + [page.entries[near.lanes[at]]]
      } else {
        before[owner]
      }
  }

  claim page.are_added(near, flags, at + 1, first, lists)
}

spec fn Page.is_in_range(self, near: NearLanes, at: Int, owner_count: Int) -> Bool {
  0 <= at < near.lanes.size
    and at / 8 < near.owners.size
    and near.lanes[at] < @entries.size
    and near.owners[at / 8] < owner_count
}

proof fn owners_are_seekers(page: Page, seekers: Seekers, near: NearLanes) {
  require near.is_whole(), page.has_near_lanes_in(seekers, near)
  claim every group in 0..near.group_count { near.owners[group] < seekers.queries.size } by {
    prove near.has_at(8 * group, near.owners[group], near.lanes[8 * group])
  }
}

proof fn flagged_are_near(page: Page, seekers: Seekers, near: NearLanes, flags: [u8]) {
  spec (groups, end) = (near.group_count, 64 * near.group_count.ceil_div(8))

  require near.is_whole(), page.has_near_lanes_in(seekers, near), groups + 8 <= flags.size
  require every group in 0..groups { page.has_flags(seekers.probes, near, group, flags[group]) }
  require every group in groups..groups + 8 { flags[group] == 0 }

  claim every at in 8 * groups..end { not is_flagged(flags, at) }
  claim every at in 0..8 * groups {
    if is_flagged(flags, at) {
      page.is_near(seekers.queries, near.owners[at / 8], near.lanes[at])
    } else {
      not page.agrees(seekers.probes, near.owners[at / 8], near.lanes[at])
    }
  }

  claim every at in 0..end {
    if page.is_even() and is_flagged(flags, at) { page.is_in_range(near, at, seekers.queries.size) }
  }
}

// The list has gained only near lanes' entries, and all of those whose shapes and outlines match.
spec fn Page.has_added(self, seekers: Seekers, owner: Int, before: [Entry], list: [Entry]) -> Bool {
  0 <= owner < seekers.spreads.size
    and (every entry in before { list.has(entry) })
    and (every entry in list {
      before.has(entry)
        or any lane, own in @entries { own == entry and @is_near(seekers.queries, owner, lane) }
    })
    and every lane, entry in @entries {
      if seekers.spreads[owner].has_match_in(@spread)
          and @is_near(seekers.queries, owner, lane)
          and @agrees(seekers.probes, owner, lane) {
        list.has(entry)
      }
    }
}

proof fn page_adds_its_suspects(
  page: Page,
  seekers: Seekers,
  near: NearLanes,
  flags: [u8],
  before: [List<Entry>],
  lists: [List<Entry>],
  owner: Int,
) {
  spec (groups, end) = (near.group_count, 64 * near.group_count.ceil_div(8))

  require 0 <= owner < lists.size, owner < seekers.spreads.size
  require near.is_whole(), page.has_near_lanes_in(seekers, near), groups + 8 <= flags.size
  require every group in 0..groups { page.has_flags(seekers.probes, near, group, flags[group]) }
  require every group in groups..groups + 8 { flags[group] == 0 }
  require page.are_added(near, flags, end, before, lists)

  claim page.has_added(seekers, owner, before[owner], lists[owner])

  prove every at in 0..8 * groups {
    if near.owners[at / 8] == owner
        and near.lanes[at] < page.entries.size
        and page.agrees(seekers.probes, owner, near.lanes[at]) {
      lists[owner].has(page.entries[near.lanes[at]])
    }
  }

  prove every lane, entry in page.entries {
    if seekers.spreads[owner].has_match_in(page.spread)
        and page.is_near(seekers.queries, owner, lane)
        and page.agrees(seekers.probes, owner, lane) {
      lists[owner].has(entry)
    }
  } by {
    prove near.has(owner, lane)
  }
}

// ---- From lanes to photos

spec fn Roster.are_suspects_before(
  self,
  end: Int,
  list: [Entry],
  photos: [Photo],
  at: Size,
) -> Bool {
  opaque

  (every entry in list { @has(entry) and entry.is_close_to(photos, at) })
    and every number in 0..min(end, @pages.size) {
      every entry in @pages[number].entries { not entry.can_replace(photos, at) or list.has(entry) }
    }
}

proof fn masks_cancel(
  mine: Fingerprint,
  theirs: Fingerprint,
  way: Orientation,
  typical: Fingerprint,
  my_masked: Fingerprint,
  their_masked: Fingerprint,
) {
  require is_xor(my_masked, mine, typical), is_masked(their_masked, theirs, way, typical)
  claim distance.plain_count(my_masked, their_masked)
    == distance.plain_count_turned(mine, theirs, way)
}

proof fn lane_stands_for_photo(
  page: Page,
  lane: Int,
  photos: [Photo],
  typical: Fingerprint,
  seekers: Seekers,
  owner: Int,
  at: Size,
) {
  require 0 <= lane < page.entries.size, page.shows(lane, photos, typical)
  require at < photos.size, seekers.shows(owner, photos[at].picture, typical)
  claim page.is_near(seekers.queries, owner, lane) == page.entries[lane].is_close_to(photos, at)
  claim if page.entries[lane].can_replace(photos, at) {
    page.is_near(seekers.queries, owner, lane)
      and seekers.spreads[owner].has_match_in(page.spread)
      and page.agrees(seekers.probes, owner, lane)
  }

  Entry { position, way } = page.entries[lane]
  prove position < photos.size and page.is_even()
  if (photos[at].picture.look, photos[position].picture.look)
      is (:detailed(mine), :detailed(theirs)) {
    masks_cancel(
      mine.print,
      theirs.print,
      way,
      typical,
      seekers.queries[owner].print,
      page.panel.prints[lane],
    )
  }
}

proof fn one_more_page(
  roster: Roster,
  number: Int,
  photos: [Photo],
  batch: [Size],
  seekers: Seekers,
  owner: Int,
  before: [Entry],
  list: [Entry],
) {
  require 0 <= number < roster.pages.size, 0 <= owner < batch.size
  require roster.is_of(photos), seekers.are_of(photos, batch, roster.typical)
  require roster.are_suspects_before(number, before, photos, batch[owner])
  require roster.pages[number].has_added(seekers, owner, before, list)
  claim roster.are_suspects_before(number + 1, list, photos, batch[owner])

  (page, at) = (roster.pages[number], batch[owner])
  prove every lane, entry in page.entries {
    roster.has(entry)
      and page.is_near(seekers.queries, owner, lane) == entry.is_close_to(photos, at)
      and (list.has(entry) or not entry.can_replace(photos, at))
  } by {
    lane_stands_for_photo(page, lane, photos, roster.typical, seekers, owner, at)
  }
}

proof fn all_pages_are_done(roster: Roster, list: [Entry], photos: [Photo], at: Size) {
  require roster.are_suspects_before(roster.pages.size, list, photos, at)
  claim roster.are_suspects(list, photos, at)
}
