// The text that the user reads.
import codec
import parallel
import printf
import system
import ./groups { Removal }
import ./picture { Photo }

// Escapes a name that has control characters, so that it can't forge a line of the report.
pub fn shown_name(name: Str) -> Text {
  if printf.replace_control_chars(name) == name and not name.starts_with("\"") { return name }
  "\"{codec.escape_bytes(system.raw_name_bytes(name))}\""
}

fn shown_size(bytes: Int) -> Text { printf.format_size(bytes, :decimal) }

fn wasted_bytes(photos: [Photo], removals: [Removal]) -> Int {
  removals.sum(removal => photos[removal.duplicate].file_size)
}

fn columns(photo: Photo) -> Text {
  sides = "{photo.picture.layout.width}x{photo.picture.layout.height}"
  "{sides.pad_start(10)} {shown_size(photo.file_size).pad_start(9)}  {shown_name(photo.name)}"
}

fn evidence(duplicate: Photo, keeper: Photo, removal: Removal) -> Text {
  if duplicate.picture.look is :blank(_) { return "nearly blank, identical pixels" }

  var notes = List<Text>()
  if duplicate.picture.pixel_count() < keeper.picture.pixel_count() { notes.push("smaller") }
  if removal.way != :same { notes.push(removal.way.label) }
  notes.push("{removal.distance.with_noun("bit", "bits")} apart")
  notes.join(", ")
}

// All of `removals` have the same keeper.
fn group_text(number: Int, photos: [Photo], removals: [Removal]) -> Text {
  keeper = photos[removals[0].keeper]
  var text = "Group {number} wastes {shown_size(wasted_bytes(photos, removals))}\n"
  text.add("  keep   {columns(keeper)}\n")
  for removal in removals {
    duplicate = photos[removal.duplicate]
    text.add("  remove {columns(duplicate)}  ({evidence(duplicate, keeper, removal)})\n")
  }

  text
}

// Lists the groups, with the most wasteful first, and then the totals.
pub fn render(photos: [Photo], removals: [Removal], passed_over: Int) -> Text {
  var by_keeper = removals.group_by(removal => removal.keeper).values()
  by_keeper.sort_by_int(group => -wasted_bytes(photos, group))
  var text =
    parallel.filled_by(by_keeper.size, i => "{group_text(i + 1, photos, by_keeper[i])}\n").join("")
  text.add("Compared {photos.size.with_noun("picture", "pictures")}")
  if passed_over > 0 {
    text.add(", and passed over {passed_over.with_noun("other file", "other files")}")
  }

  if removals.is_empty() { return "{text}.\nFound no copies." }

  wasted = wasted_bytes(photos, removals)
  text.add(".\nFound {removals.size.with_noun("copy", "copies")}")
  text.add(" in {by_keeper.size.with_noun("group", "groups")}")
  "{text}, wasting {shown_size(wasted)} ({wasted.with_commas()} bytes)."
}
