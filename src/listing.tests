import system { FakeDisk }

with Fs, Disk, FileInfo, FileControl = FakeDisk.new()

const folders = ["", "a/", "a-/", "a.b/", "a/a/", "a/a.pgm0/", "b/c/d/"]
const names = ["a.pgm", "a0.PPM", "a-.pnm", "a.pgm.txt", ".ppm", "pgm", "z.pgm"]

test "it finds what a plain walk does, in the same order" (picks: List<u8>, denied: List<u8>) {
  io.make_folders("top")
  top = io.Folder.open_to_edit("top")
  for folder in folders[1..] { top.make_folders(folder.trim_suffix("/")) }
  for pick in picks { top.save(folders[pick % 7] + names[pick / 7 % 7], "x") }
  for pick in denied.first_items(3) {
    path = folders[1 + pick % 6] + "denied"
    if Fs.denied.has("top/{path}") { continue }
    top.save(path, "x")
    Fs.denied.push("top/{path}")
  }

  var unreadable = List<Trouble>()
  entries = io.walk(
    "top",
    _ => true,
    (below, e) => unreadable.push(Trouble { name: below, reason: "{e.reason}" }),
  )
  files = entries.filter(entry => entry.stat.kind == :file)
  pictures = files.filter(
    file => not file.name.ends_with("txt")
      and not file.name.ends_with("/pgm")
      and file.name != "pgm"
  )
  tree = list_tree("top")
  expect tree.batches.flat_map(batch => batch.files.map(file => batch.folder.below + file.name))
    == pictures.map(file => file.name)
  expect tree.others.size == files.size - pictures.size
  expect tree.unreadable == unreadable
}
