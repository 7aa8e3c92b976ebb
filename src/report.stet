// The text that the user reads.
part proofs/report

import codec
import parallel
import printf
import system
import ./groups { Removal, is_removed }
import ./picture { Photo }

// Escapes a name that has control characters, so that it can't forge a line of the report.
pub fn shown_name(name: Str) -> Text {
  if printf.replace_control_chars(name) == name and not name.starts_with("\"") { return name }
  "\"{codec.escape_bytes(system.raw_name_bytes(name))}\""
}

fn shown_size(bytes: Int) -> Text { printf.format_size(bytes, :decimal) }

// The space that making these removals frees. It goes through the photos, so none counts twice.
spec fn freed_bytes(photos: [Photo], removals: [Removal]) -> Int {
  range_list(0, photos.size)
    .sum(at => if is_removed(at, removals) { size_of(photos, at) } else { 0 })
}

spec fn size_of(photos: [Photo], at: Int) -> Int {
  if 0 <= at < photos.size { photos[at].file_size } else { 0 }
}

spec fn listed_bytes(photos: [Photo], removals: [Removal]) -> Int {
  removals.sum(removal => size_of(photos, removal.duplicate))
}

fn wasted_bytes(photos: [Photo], removals: [Removal]) -> Int {
  claim result == listed_bytes(photos, removals)

  removals.sum(removal => photos[removal.duplicate].file_size)
}

fn columns(photo: Photo) -> Text {
  sides = "{photo.picture.layout.width}x{photo.picture.layout.height}"
  "{sides.pad_start(10)} {shown_size(photo.file_size).pad_start(9)}  {shown_name(photo.name)}"
}

fn evidence(duplicate: Photo, keeper: Photo, removal: Removal) -> Text {
  if duplicate.picture.look is :blank(_) { return "nearly blank, identical pixels" }

  var notes = List<Text>()
  if duplicate.picture.pixel_count() < keeper.picture.pixel_count() { notes.push("smaller") }
  if removal.way != :same { notes.push(removal.way.label) }
  notes.push("{removal.distance.with_noun("bit", "bits")} apart")
  notes.join(", ")
}

// All the removals that have one keeper, in their order.
spec fn is_group(group: [Removal], removals: [Removal]) -> Bool {
  group.size > 0 and group == removals.filter(removal => removal.keeper == group[0].keeper)
}

// Sorts the removals into groups, with the most wasteful first.
fn grouped(photos: [Photo], removals: [Removal]) -> List<List<Removal>> {
  claim every group in result { is_group(group, removals) }
  claim every removal in removals {
    any group in result { group.has(removal) }
  }

  // The groups' totals add up to the whole.
  claim result.sum(group => listed_bytes(photos, group)) == listed_bytes(photos, removals)

  by_keeper = removals.group_by(removal => removal.keeper)
  proof sum_by_groups(
    removals,
    removal => removal.keeper,
    by_keeper,
    removal => size_of(photos, removal.duplicate),
  )
  var found = by_keeper.values()
  prove every group in found { is_group(group, removals) }
  prove every removal in removals {
    any group in found { group.has(removal) }
  } by {
    prove by_keeper[removal.keeper].has(removal)
  }

  found.sort_by_int(group => -wasted_bytes(photos, group))
  found
}

fn group_text(number: Int, photos: [Photo], removals: [Removal]) -> Text {
  // Each one is listed under the picture that it directly matches.
  proved require every removal in removals { removal.keeper == removals[0].keeper }

  keeper = photos[removals[0].keeper]
  var text = "Group {number} wastes {shown_size(wasted_bytes(photos, removals))}\n"
  text.add("  keep   {columns(keeper)}\n")
  for removal in removals {
    duplicate = photos[removal.duplicate]
    text.add("  remove {columns(duplicate)}  ({evidence(duplicate, keeper, removal)})\n")
  }

  text
}

// Lists the groups, with the most wasteful first, and then the totals.
pub fn render(photos: [Photo], removals: [Removal], passed_over: Int) -> Text {
  // Nothing else can be put in a report.
  proved require groups.are_safe(removals, photos)

  // The total is the size of the photos that it says to remove, with each counted once.
  claim if removals.size > 0 {
    spec ending = "(" + decimal_with_commas(freed_bytes(photos, removals)) + " bytes)."
    appears_at(result, ending, result.size - ending.size)
  }

  by_keeper = grouped(photos, removals)
  var text =
    parallel.filled_by(by_keeper.size, i => "{group_text(i + 1, photos, by_keeper[i])}\n").join("")
  text.add("Compared {photos.size.with_noun("picture", "pictures")}")
  if passed_over > 0 {
    text.add(", and passed over {passed_over.with_noun("other file", "other files")}")
  }

  if removals.is_empty() { return "{text}.\nFound no copies." }

  proof each_counts_once(photos, removals)
  wasted = wasted_bytes(photos, removals)
  text.add(".\nFound {removals.size.with_noun("copy", "copies")}")
  text.add(" in {by_keeper.size.with_noun("group", "groups")}")
  "{text}, wasting {shown_size(wasted)} ({wasted.with_commas()} bytes)."
}
