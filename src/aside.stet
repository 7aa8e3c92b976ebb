// Where a file belongs in ASIDE, and which folders can safely be used with it.
import io
import ./listing { FileId }

// The path below ASIDE for a file or folder, which is empty for `.` and `/`.
pub fn home_of(path: Str) -> Text {
  path.split('/').filter(name => name != "" and name != ".").join("/")
}

pub table Problem | message: LogLine {
  not_folder      | "it isn't a folder"
  inside_aside    | "it's ASIDE, or lies inside it"
  inside_folder   | "ASIDE can't be a FOLDER of originals, or lie inside one"
  climbs          | "a PATH can't have a .. part"
  mixed           | "the PATHs have to be all absolute or all relative"
}

pub data Refusal { name: Text, problem: Problem }

pub Refusal is Shown {
  fn text(self) -> LogLine { "{@name}: {@problem.message}" }
}

fn is_absolute(place: Path) -> Bool { place.display().starts_with("/") }

// Refuses spellings that could give two files one home.
fn check_spelling(places: [Path]) {
  for place in places {
    name = place.display()
    if name.split('/').has("..") { fail Refusal { name, problem: :climbs } }
    if is_absolute(place) != is_absolute(places[0]) { fail Refusal { name, problem: :mixed } }
  }
}

pub spec fn is_outside(aside: Path, folders: [Path]) -> Bool {
  every folder in folders {
    any io.is_within(inner, outer) returned false { inner == aside and outer == folder }
  }
}

// Fails if `aside` is in a folder of originals, where the next search would take what it holds for
// originals too. It needn't exist yet.
pub fn check_outside(aside: Path, originals: [Path]) {
  claim if succeeds { is_outside(aside, originals) }

  for folder in originals {
    if io.is_within(aside, folder) {
      fail Refusal { name: aside.display(), problem: :inside_folder }
    }
  }
}

// Fails unless files can be moved between these folders and `aside`, which needn't exist yet.
pub fn check(aside: Path, places: [Path]) {
  check_spelling(places)
  if io.exists(aside) and io.stat(aside)?.kind != :folder {
    fail Refusal { name: aside.display(), problem: :not_folder }
  }

  for place in places {
    name = place.display()
    stat = io.stat(place) else fail io.error(place, :missing)
    if stat.kind != :folder { fail Refusal { name, problem: :not_folder } }

    // A folder that's mounted twice has two real paths.
    if io.is_within(place, aside) or io.is_same_file(place, aside) {
      fail Refusal { name, problem: :inside_aside }
    }
  }
}

// Makes `aside` if it's missing, and returns its id.
pub fn make(aside: Path) -> FileId {
  claim never uses files except [files.read, io.Folder.open_or_create]

  listing.id_of_folder(io.Folder.open_or_create(aside))
}
