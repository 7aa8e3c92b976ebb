import random
import system { FakeDisk, FsError }
import tasks
import ./canvas
import ./collection { Collection }

with Fs, Disk, FileInfo, FileControl = FakeDisk.new()

fn search(places: [Path]) -> Collection {
  var found = collection.gather(places)
  groups.rank(edit found.photos)
  _ = tasks.sleep(1s)
  found
}

// Some are so wide that each row is read by itself, and some take several bands.
test "any part of a file reads as its pixels, at any depth and after any header" (seed: u16) {
  var rng = random.new(seed)
  (width, channels) = (1 + rng.below(1 << rng.below(12)), if seed % 2 == 0 { 1 } else { 3 })
  drawn = canvas.noise(seed, width, 1 + rng.below(40), channels)
  bytes = 1 + rng.below(2)
  header = "P{5 + seed % 2} #{"x".repeat(rng.below(9))}\n{width} {drawn.layout.height} {(1 << (8 * bytes)) - 1}\n"
  io.save("a", concat([header, drawn.samples.flat_map(level => List.filled(bytes, level))]))
  area = drawn.any_area(edit rng)
  expect read_again(search(["a"]).photos, 0, area) == drawn.plane(area)
}

test "a file that has gone or changed is reported once, and is neither kept for another nor listed" {
  (name, change) = (each("a.ppm", "b.ppm"), each(0..3))
  io.make_folders("p")
  for each_name in ["a", "b", "c"] { io.save("p/{each_name}.ppm", canvas.scene(1).file()) }
  var found = search(["p"])
  path: Path = "p/{name}"
  match change {
    0 => io.remove(path)
    1 => io.open_to_write(path).resize(100)
    else => io.open_to_write(path).write_at(100, "x")
  }

  listed = removals(found.photos, edit found.unreadable)
  expect listed.map(
    removal => (found.photos[removal.duplicate].name, found.photos[removal.keeper].name)
  ) == [("p/c.ppm", if name == "a.ppm" { "p/b.ppm" } else { "p/a.ppm" })]
  reason = if change == 0 { FsError.missing } else { FsError.changed }
  expect found.unreadable == [Trouble { name: "p/{name}", reason: "{reason}" }]
}
