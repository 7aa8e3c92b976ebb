import file_details
import system { FakeDisk }

with Fs, Disk, FileInfo, FileControl = FakeDisk.new()

fn make_album() {
  io.make_folders("album/old")
  for name in ["a.ppm", "notes.txt"] { io.save("album/{name}", "P5 1 1 255\nx") }
  io.save("album/old/B.PGM", "P5 1 1 255\nx")
}

fn Collection.names(self) -> Text { @photos.map(photo => photo.name).sorted().join(" ") }

test "folders are searched by extension, and a named file is always read" {
  make_album()
  expect gather(["album/"]).names() == "album/a.ppm album/old/B.PGM"
  expect gather(["album", "album"]).passed_over.size == 1
  expect gather(["album/notes.txt"]).names() == "album/notes.txt"
}

test "a file is read once, however many names lead to it" {
  make_album()
  file_details.make_hard_link("album/a.ppm", "album/hard.ppm")
  file_details.make_symlink("a.ppm", "album/soft.ppm")
  expect gather(["album", "./album/old", "album/soft.ppm"]).names() == "album/a.ppm album/old/B.PGM"
}

test "what can't be read is listed, and the rest is still gathered" {
  make_album()
  io.save("album/0.ppm", "P6 9 9 255\nx")
  Fs.denied = ["album/old/B.PGM"]  // The fake denies its stat too, so its folder can't be listed.
  found = gather(["album"])
  expect found.names() == "album/a.ppm"
  expect found.unreadable == [
    Unreadable { name: "album/old", reason: "access is denied" },
    Unreadable { name: "album/0.ppm", reason: "it ends too soon" },
  ]
}

test "a missing place is an error" {
  expect gather(["nowhere"]) fails io.Error { reason: :missing, .. }
}
