import file_details
import io
import system { FakeDisk, FsError }
import tasks
import ./disk { snapshot }
import ./listing
import ./putting_back

with Fs, Disk, FileInfo, FileControl = FakeDisk.new()

// The keeper is p/k/large.pgm. One copy has the names p/a.pgm and p/h/a.pgm, and one is p/b.pgm.
fn search_album() -> Collection {
  for folder in ["aside", "p/h", "p/k"] { Fs.folders[folder] = true }
  io.save("p/k/large.pgm", "P5 4 4 255\n00HH00HHddzzddzz")
  for name in ["a.pgm", "b.pgm"] { io.save("p/{name}", "P5 2 2 255\n0Hdz") }
  file_details.make_hard_link("p/a.pgm", "p/h/a.pgm")
  aside = io.stat("aside") else panic("it was just made")
  var found = collection.gather(["p"], listing.id_of(aside))
  groups.rank(edit found.photos)
  _ = tasks.sleep(1s)
  found
}

fn move_copies(found: Collection) -> Outcome {
  set_aside(found, groups.by_thumbnails(found.photos), "aside")
}

fn files_in(folder: Path) -> List<Text> {
  io.walk(folder, _ => true).filter(entry => entry.stat.kind == :file).map(entry => entry.name)
}

test "a copy moves under every name, and counts once" {
  expect move_copies(search_album()) == Outcome { copies: 2, bytes: 30 }
  expect files_in("p") == ["k/large.pgm"]
  expect files_in("aside") == ["p/a.pgm", "p/b.pgm", "p/h/a.pgm"]
  expect io.is_same_file("aside/p/a.pgm", "aside/p/h/a.pgm")
}

test "a copy isn't counted if one name stays, though the other moves" {
  found = search_album()
  name = each("p/a.pgm", "p/h/a.pgm")
  Fs.write_file("aside/{name}", "taken")
  left = [Trouble { name, reason: "{FsError.exists}" }]
  expect move_copies(found) == Outcome { copies: 1, bytes: 15, left }
  expect files_in("p") == [name.trim_prefix("p/"), "k/large.pgm"]
}

type Change = removed | replaced | edited_quietly | moved_and_linked

fn make_change(change: Change, path: Path) {
  before = io.stat(path) else panic("the test made it")
  match change {
    :removed => io.remove(path)
    :replaced => io.save(path, io.read(path))
    :edited_quietly => {
      io.open_to_write(path).write_at(11, "!")
      file_details.set_times(path, before.modified, before.modified)
    }
    :moved_and_linked => {
      io.rename(path, "elsewhere")
      file_details.make_symlink("/here/elsewhere", path)
    }
  }
}

test "a copy stays if it has gone or changed" {
  found = search_album()
  make_change(each(Change.all), "p/b.pgm")
  left = [Trouble { name: "p/b.pgm", reason: "it has gone or changed since it was read" }]
  expect move_copies(found) == Outcome { copies: 1, bytes: 15, left }
  expect not io.exists("aside/p/b.pgm")
}

test "every copy stays if its keeper has gone or changed" {
  found = search_album()
  make_change(each(Change.all), "p/k/large.pgm")
  reason = "its keeper has gone or changed since it was read"
  left = ["p/a.pgm", "p/h/a.pgm", "p/b.pgm"].map(name => Trouble { name, reason })
  expect move_copies(found) == Outcome { left }
  expect io.list_names("aside").is_empty()
}

test "every copy stays if its keeper's folder is now in ASIDE, behind a link" {
  found = search_album()
  io.rename("p/k", "aside/k")
  file_details.make_symlink("../aside/k", "p/k")
  expect move_copies(found).left.size == 3
  expect files_in("aside") == ["k/large.pgm"]
}

type Picks = List<u8> where it.size <= 8
type NamedPicks = List<u8> where 1 <= it.size <= 3

// Copies and hard links, in folders that several paths lead to.
fn make_drawn_album(files: Picks) {
  folders: List<Path> = ["p", "p/a", "p/a/p", "q"]
  pictures = ["2 2 255\n0Hdz", "4 4 255\n00HH00HHddzzddzz", "2 2 255\ndddd", "2 2 255\nxxxx"]
  for folder in folders { io.make_folders(folder) }
  file_details.make_symlink("p/a", "alias")
  file_details.make_symlink("../q", "p/to-q")
  var made = List<Path>()
  for n, pick in files {
    path: Path = "{folders[pick % 4]}/{n}.pgm"
    if pick >= 128 and n > 0 {
      file_details.make_hard_link(made[pick / 4 % n], path)
    } else {
      io.save(path, "P5 {pictures[pick / 4 % 4]}")
    }

    made.push(path)
  }
}

test "just the copies move, under all their names, and putting back undoes it" (
  files: Picks,
  named: NamedPicks,
  aside_pick: u8,
) {
  make_drawn_album(files)
  spellings: List<Path> = ["p", "./p/", "p/a", "q", "alias", "alias/p", "p/to-q", "."]
  asides: List<Path> = ["aside", "p/a/aside", "./alias/new/aside/", "/here/q/p"]
  (places, folder) = (named.map(pick => spellings[pick % 8]), asides[aside_pick % 4])
  before = snapshot()
  var found = collection.gather(places, aside.make(folder))
  groups.rank(edit found.photos)
  removals = groups.by_thumbnails(found.photos)
  copies = Set.of(removals.map(removal => found.photos[removal.duplicate].stamp.id))
  outcome = set_aside(found, removals, folder)
  expect outcome.copies == copies.size and outcome.left.is_empty()

  held = io.walk(folder, _ => true).filter(entry => entry.stat.kind != :folder)
  expect Set.of(held.map(file => listing.id_of(file.stat))) == copies
  rest = collection.gather(places, aside.make(folder))
  expect Set.of(rest.photos.map(photo => photo.stamp.id))
    == Set.of(found.photos.map(photo => photo.stamp.id)).difference(copies)

  expect putting_back.put_back(folder, places) == putting_back.Outcome { files: held.size }
  expect snapshot() == before
}

// The files that a plain walk finds below these folders.
fn ids_below(folders: [Path]) -> Set<(Int, Int)> {
  var ids = Set<(Int, Int)>()
  for folder in folders {
    files = io.walk(folder, _ => true).filter(entry => entry.stat.kind == :file)
    ids.extend(files.map(file => listing.id_of(file.stat)))
  }

  ids
}

test "no file in a FOLDER is listed or moved, under any of its names" (
  files: Picks,
  chosen: NamedPicks,
  named: NamedPicks,
) {
  make_drawn_album(files)
  spellings: List<Path> = ["p", "./p/", "p/a", "q", "alias", "alias/p", "p/to-q", "."]
  originals = chosen.map(pick => spellings[pick % 8])
  places = named.map(pick => spellings[pick % 8])
  (before, precious) = (snapshot(), ids_below(originals))
  var found = collection.gather(places, aside.make("aside"), originals)
  for photo in found.photos { expect photo.is_original == precious.has(photo.stamp.id) }

  groups.rank(edit found.photos)
  removals = groups.by_thumbnails(found.photos)
  expect not removals.any(removal => precious.has(found.photos[removal.duplicate].stamp.id))
  outcome = set_aside(found, removals, "aside")
  expect outcome.copies == removals.size and outcome.left.is_empty()
  after = snapshot()
  for name, file in before {
    if precious.has(listing.id_of(file.0)) { expect after.get(name) == file }
  }

  expect putting_back.put_back("aside", places).left.is_empty()
  expect snapshot() == before
}
