import file_details
import system { FakeDisk }

with Fs, Disk, FileInfo, FileControl = FakeDisk.new()

fn make_picture() -> Spot {
  for folder in ["p", "aside"] { io.make_folders("./{folder}") }
  io.save("p/a.pgm", "picture")
  Spot { top: "p", below: "a.pgm" }
}

test "a move makes its folders, and keeps the file itself" {
  from = make_picture()
  before = io.stat("p/a.pgm")
  from.move_to(Spot { top: "aside", below: "p/old/a.pgm" })
  expect io.stat("aside/p/old/a.pgm") == before
  expect io.list_names("p").is_empty()
}

test "a move replaces nothing, not even an empty folder or a link that leads nowhere" {
  from = make_picture()
  match each(0..3) {
    0 => io.save("aside/a.pgm", "another")
    1 => io.make_folders("aside/a.pgm")
    else => file_details.make_symlink("nowhere", "aside/a.pgm")
  }

  before = (io.list("p"), io.list("aside"))
  expect from.move_to(Spot { top: "aside", below: "a.pgm" }) fails io.Error { reason: :exists, .. }
  expect (io.list("p"), io.list("aside")) == before
}

test "a move doesn't cross disks" {
  from = make_picture()
  Fs.mount("aside")
  expect from.move_to(Spot { top: "aside", below: "a.pgm" }) fails io.Error {
    reason: :cross_device,
    ..,
  }

  expect io.exists("p/a.pgm") and io.list_names("aside").is_empty()
}

test "a move follows no link below its folder" {
  from = make_picture()
  file_details.make_symlink("../p", "aside/p")
  expect from.move_to(Spot { top: "aside", below: "p/b.pgm" }) fails io.Error { reason: :link, .. }
  expect io.list_names("p") == ["a.pgm"]
}
