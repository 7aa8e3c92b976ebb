// dupes [--put-back ASIDE] PATH...
//
// Exits with 1 if some files couldn't be read or moved, and with 2 if the work couldn't start.
import cli
import io
import ./aside
import ./collection
import ./groups
import ./putting_back
import ./report
import ./spot { Left, Spot }

type Places = List<cli.File> where it.size > 0

// Finds resized, brightened, rotated or mirrored copies among the PPM and PGM pictures in these
// files and folders, and recommends which to keep. Without an option, it never changes a file.
data Options {
  places: Places,
  put_back: cli.File?,  // compare nothing, and move back what ASIDE holds for these folders
}

Options is cli.Cli { places as "PATH", put_back as "--put-back ASIDE" }

// Files are only ever moved. None is written, replaced or removed.
claim never uses files except [files.read, Spot.move_to]

fn search(places: [Path]) -> u8 {
  var found = collection.gather(places)
  for file in found.unreadable {
    io.print_error("dupes: skipped {report.shown_name(file.name)}: {file.reason}")
  }

  groups.rank(edit found.photos)
  Console.print(report.render(found.photos, groups.removals(found.photos), found.passed_over.size))
  if found.unreadable.is_empty() { 0 } else { 1 }
}

fn print_left(files: [Left]) {
  for file in files {
    io.print_error("dupes: left {report.shown_name(file.name)}: {file.reason}")
  }
}

fn put_back(folder: Path, places: [Path]) -> u8 {
  aside.check(folder, places)
  outcome = putting_back.put_back(folder, places)
  print_left(outcome.left)
  Console.print("Put back {outcome.files.with_noun("file", "files")}.")
  if outcome.left.is_empty() { 0 } else { 1 }
}

fn run(options: Options) -> u8 {
  // Without an option, no file is changed.
  claim if options.put_back is none { Spot.move_to never called }

  places = options.places.map(place => place.path())
  if options.put_back is some(folder) { return put_back(folder.path(), places) }
  search(places)
}

fn main() -> u8 {
  options = cli.read<Options>("dupes") catch e { return cli.report(e) }
  run(options) catch e {
    match e {
      io.Error(error) => io.report(2, "dupes: {error}")
      aside.Refusal(refusal) => io.report(2, "dupes: {refusal}")
    }
  }
}
