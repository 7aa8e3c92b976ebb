import file_details
import system { FakeDisk }
import tasks

with Fs, Disk, FileInfo, FileControl = FakeDisk.new()

fn make_album() {
  io.make_folders("album/old")
  for name in ["a.ppm", "notes.txt"] { io.save("album/{name}", "P5 1 1 255\nx") }
  io.save("album/old/B.PGM", "P5 1 1 255\nx")
}

fn Collection.names(self) -> Text { @photos.map(photo => photo.name).sorted().join(" ") }

test "folders are searched by extension, and a named file is always read" {
  make_album()
  expect gather(["album/"]).names() == "album/a.ppm album/old/B.PGM"
  expect gather(["album", "album"]).passed_over.size == 1
  expect gather(["album/notes.txt"]).names() == "album/notes.txt"
}

test "a file is read once, however many names lead to it" {
  make_album()
  file_details.make_hard_link("album/a.ppm", "album/hard.ppm")
  file_details.make_symlink("a.ppm", "album/soft.ppm")
  expect gather(["album", "./album/old", "album/soft.ppm"]).names() == "album/a.ppm album/old/B.PGM"
}

test "what can't be read is listed, and the rest is still gathered" {
  make_album()
  io.save("album/0.ppm", "P6 9 9 255\nx")
  Fs.denied = ["album/old/B.PGM"]  // The fake denies its stat too, so its folder can't be listed.
  found = gather(["album"])
  expect found.names() == "album/a.ppm"
  expect found.unreadable == [
    Trouble { name: "album/old", reason: "access is denied" },
    Trouble { name: "album/0.ppm", reason: "it ends too soon" },
  ]
}

test "a missing place is an error" {
  expect gather(["nowhere"]) fails io.Error { reason: :missing, .. }
}

test "a named link that leads nowhere is an error" {
  file_details.make_symlink("nowhere", "broken.pgm")
  expect gather(["broken.pgm"]) fails io.Error { reason: :missing, .. }
}

// A name in one of three folders, for one of four files.
data Link { folder: Int where 0 <= it < 3, file: Int where 0 <= it < 4 }
type Links = List<Link> where it.size <= 6
type Place = Int where 0 <= it < 6
type Places = List<Place> where it.size <= 4

test "each file is gathered once with its size, whatever order the cores finish in" (
  links: Links,
  named: Places,
) {
  folders: List<Path> = ["top", "top/a", "other"]
  for folder in folders { io.make_folders(folder) }
  for file in 0..4 {
    io.save("file{file}", "P5 {file + 1} 1 255\n{"x".repeat(file + 1)}")
  }

  for n, link in links {
    file_details.make_hard_link("file{link.file}", "{folders[link.folder]}/{n}.pgm")
  }

  file_details.make_symlink("file0", "soft")
  places: List<Path> = ["top", "top/a", "other", "./top/a/", "file1", "soft"]
  reached = [0, 1, 2, 3].filter(file => named.any(place => match place {
    0 => links.any(link => link.file == file and link.folder < 2)
    1 | 3 => links.has(Link { folder: 1, file })
    2 => links.has(Link { folder: 2, file })
    4 => file == 1
    else => false  // The symbolic link is passed over.
  }))

  simulate(only: [], () => {
    found = gather(named.map(place => places[place]))
    expect found.unreadable.is_empty()
    expect found.photos.map(photo => (Int(photo.picture.layout.width), photo.file_size)).sorted()
      == reached.map(file => (file + 1, file + 12))
  })
}

type Picks = List<u8> where it.size <= 6

// Two pictures are followed by links, each to a picture or an earlier link. The user names any of
// those or their folder, either directly or through a link to the folder.
test "no link is gathered, and each counts once, however it's reached" (
  targets: Picks,
  named: Picks,
) {
  top = io.Folder.open_or_create("top")
  file_details.make_symlink("top", "alias")
  for n in 0..2 { top.save("{n}.pgm", "P5 1 1 255\nx") }
  for n, target in targets {
    file_details.make_symlink_below(top, "{2 + n}.pgm", "{target % (2 + n)}.pgm")
  }

  count = 2 + targets.size
  var places = List<Path>(), reached = Set<Int>()
  for pick in named {
    folder: Path = if pick % 2 == 0 { "top" } else { "alias" }
    n = pick / 2 % (count + 1)
    if n == count {
      places.push(folder)
      reached.extend(List.filled_by(count, each_one => each_one))
    } else {
      places.push("{folder}/{n}.pgm")
      _ = reached.add(n)
    }
  }

  found = gather(places)
  expect found.unreadable.is_empty()
  expect found.photos.map(photo => photo.name.replace("alias", "top")).sorted()
    == [0, 1].filter(n => reached.has(n)).map(n => "top/{n}.pgm")
  expect found.passed_over.size == reached.count(n => n >= 2)
}

fn id_at(path: Path) -> FileId { id_of(io.stat(path) else panic("the test made it")) }

test "nothing in ASIDE is searched or counted, by whichever path it's reached" {
  make_album()
  io.make_folders("album/old/aside/deep")
  for name in ["b.pgm", "cut.pgm", "notes.txt"] { io.save("album/old/aside/deep/{name}", "P5") }
  file_details.make_hard_link("album/a.ppm", "album/old/aside/hard.ppm")
  file_details.make_symlink("album/old", "alias")
  found = gather(["album", "alias"], id_at("album/old/aside"))
  expect found.names() == "album/a.ppm album/old/B.PGM"
  expect found.passed_over.size == 1 and found.unreadable.is_empty()
  expect found.spots.of(id_at("album/a.ppm")).size == 1
}

test "each picture name of a file is kept once, however many paths lead to it" {
  make_album()
  io.make_folders("aside")
  for name in ["a.ppm", "a.txt"] {
    file_details.make_hard_link("album/a.ppm", "album/old/{name}")
  }

  file_details.make_symlink("album", "alias")
  found = gather(["./album/old", "alias", "album"], id_at("aside"))
  expect found.spots.of(id_at("album/a.ppm")).map(name => name.name())
    == ["./album/old/a.ppm", "alias/a.ppm"]
}

test "a photo's stamp fits its file until that's touched in any way" {
  make_album()
  (stamp, file) = (gather(["album/a.ppm"]).photos[0].stamp, Spot { top: "album", below: "a.ppm" })
  expect file.stamp() == stamp
  _ = tasks.sleep(1s)
  match each(0..4) {
    0 => io.remove("album/a.ppm")
    1 => file_details.copy_with_times("album/notes.txt", "album/a.ppm")
    2 => io.open_to_write("album/a.ppm").add("x")
    else => {
      io.open_to_write("album/a.ppm").write_at(11, "y")
      file_details.set_times("album/a.ppm", stamp.modified, stamp.modified)
    }
  }

  expect file.stamp() != stamp
}

fn Collection.originals(self) -> Text {
  @photos.filter(photo => photo.is_original).map(photo => photo.name).sorted().join(" ")
}

test "a file in a folder of originals is an original, and goes by its name there" {
  make_album()
  file_details.make_hard_link("album/old/B.PGM", "album/0.pgm")
  file_details.make_symlink("../a.ppm", "album/old/soft.ppm")
  file_details.make_symlink("album/old", "alias")
  found = gather(["album/0.pgm", "album"], originals: ["alias", "album/old"])
  expect found.names() == "album/a.ppm alias/B.PGM"
  expect found.originals() == "alias/B.PGM"
  expect gather(["album"]).originals() == ""
}

test "a folder of originals has to be a folder" {
  make_album()
  expect gather(["album"], originals: ["nowhere"]) fails io.Error { reason: :missing, .. }
  expect gather(["album"], originals: ["album/a.ppm"]) fails io.Error { reason: :not_folder, .. }
}
