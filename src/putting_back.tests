import file_details
import system { FakeDisk, FsError }

with Fs, Disk, FileInfo, FileControl = FakeDisk.new()

fn write_files(names: Str) {
  for name in names.words() { Fs.write_file(name, name) }
}

fn file_names() -> Text { Fs.files.keys().sorted().join(" ") }

test "only what's held for the named folders comes back, at any depth" {
  write_files("aside/p/a.pgm aside/p/old/b.PPM aside/p/old/c/d/e.pnm aside/p/older/f.pgm")
  io.make_folders("p/old")
  io.make_folders("q")
  expect put_back("aside", ["./p//old/", "q"]) == Outcome { files: 2 }
  expect file_names() == "aside/p/a.pgm aside/p/older/f.pgm p/old/b.PPM p/old/c/d/e.pnm"
  expect Fs.is_folder("aside/p/old/c/d")
}

test "each name counts once, however the folders overlap" {
  write_files("aside/p/a/a.pgm aside/p/a/taken.pgm p/a/taken.pgm")
  file_details.make_hard_link("aside/p/a/a.pgm", "aside/p/hard.pgm")
  left = [Trouble { name: "aside/p/a/taken.pgm", reason: "{FsError.exists}" }]
  expect put_back("aside", ["p/a", ".", "p", "./p"]) == Outcome { files: 2, left }
  expect io.is_same_file("p/a/a.pgm", "p/hard.pgm")
  expect io.read_text("p/a/taken.pgm") == "p/a/taken.pgm"
}

test "links and other files stay without a message" {
  write_files("aside/p/notes.txt aside/q aside/s/t/a.pgm")
  file_details.make_symlink("notes.txt", "aside/p/soft.pgm")
  file_details.make_symlink("../s", "aside/p/folder")
  file_details.make_symlink("s", "aside/r")
  places: List<Path> = ["p", "p/folder", "q", "q/t", "r", "r/t"]
  for place in places { io.make_folders(place) }
  expect put_back("aside", places) == Outcome {}
}

test "a file only goes back through a link that's named" {
  write_files("aside/p/link/a.pgm")
  for folder in ["p", "q"] { io.make_folders("./{folder}") }
  file_details.make_symlink("../q", "p/link")
  expect put_back("aside", ["p"]).left.map(file => file.name) == ["aside/p/link/a.pgm"]
  places: List<Path> = if each(true, false) { ["p", "p/link"] } else { ["p/link", "./p//////"] }
  expect put_back("aside", places) == Outcome { files: 1 }
  expect file_names() == "q/a.pgm"
}

test "a folder that can't be listed is reported once, and the rest comes back" {
  write_files("aside/p/a.pgm aside/p/shut/b.pgm")
  io.make_folders("p/shut")
  file_details.chmod("aside/p/shut", 0)
  left = [Trouble { name: "aside/p/shut", reason: "access is denied" }]
  expect put_back("aside", ["p", "p/shut"]) == Outcome { files: 1, left }
}
