import file_details
import system { FakeDisk }

with Fs, Disk, FileInfo, FileControl = FakeDisk.new()

expect home_of("./p/old/a.pgm") == "p/old/a.pgm" and home_of("/p/old/a.pgm") == "p/old/a.pgm"
expect home_of("//p/././.old//...//") == "p/.old/..."
expect home_of(".") == "" and home_of("/") == ""

fn make_folders() {
  io.make_folders("p/..old")
  io.make_folders("aside/p")
  io.make_folders("aside2")
  io.save("notes", "")
  file_details.make_symlink("aside", "alias")
  file_details.make_symlink("aside/p", "deep")
  file_details.make_symlink("p", "linked")
  file_details.make_symlink("nowhere", "broken")
}

test "ASIDE may be missing, a link, or inside a PATH" {
  make_folders()
  asides: List<Path> = ["aside", "alias", "new/folder", "p/new", "p/../aside"]
  check(asides[each(0..5)], [".", "p", "./p/..old/", "linked", "aside2"])
}

test "ASIDE and each PATH have to be folders" {
  make_folders()
  expect check("notes", ["p"]) fails Refusal { name: "notes", problem: :not_folder }
  expect check("broken", ["p"]) fails Refusal { name: "broken", problem: :not_folder }
  expect check("aside", ["p", "notes"]) fails Refusal { name: "notes", problem: :not_folder }
  expect check("aside", ["p", "broken"]) fails io.Error { reason: :missing, .. }
}

test "no PATH may be in ASIDE, however either is spelled" {
  make_folders()
  asides: List<Path> = ["aside", "./aside/", "alias", "/here/aside", "p/../aside", "."]
  places: List<Path> = ["aside", "alias/", "./aside/p", "alias/p", "deep", "/here/aside/p"]
  expect check(asides[each(0..6)], [places[each(0..6)]]) fails Refusal {
    problem: :inside_aside,
    ..,
  }
}

test "no PATH may be in ASIDE on a disk that ignores case" {
  Fs.ignores_case = true
  make_folders()
  places: List<Path> = ["ASIDE", "ASIDE/p"]
  expect check("aside", [places[each(0..2)]]) fails Refusal { problem: :inside_aside, .. }
}

test "PATHs that could share a home are refused" {
  make_folders()
  expect check("aside", ["p", "p/../p"]) fails Refusal { name: "p/../p", problem: :climbs }
  expect check("aside", ["p", "/here/p"]) fails Refusal { name: "/here/p", problem: :mixed }
  expect check("aside", ["/here/p", "p"]) fails Refusal { name: "p", problem: :mixed }
}
