// dupes [--originals FOLDER]... [--move-to ASIDE] PATH...
// dupes --put-back ASIDE PATH...
//
// Exits with 1 if some files couldn't be read or moved, and with 2 if the work couldn't start.
import cli
import io
import ./aside
import ./collection { Collection }
import ./groups { Removal }
import ./putting_back
import ./report
import ./rereading
import ./setting_aside
import ./spot { Spot }
import ./trouble { Trouble }

type Places = List<cli.File> where it.size > 0

// Finds resized, brightened, rotated or mirrored copies among the PPM and PGM pictures in these
// files and folders, and recommends which to keep. Without an option, it never changes a file.
data Options {
  places: Places,
  originals: List<cli.File>,  // search FOLDER first, and keep every picture in it
  move_to: cli.File?,         // after the report, move the copies in these folders into ASIDE
  put_back: cli.File?,        // compare nothing, and move back what ASIDE holds for these folders
}
  where move_to is none or put_back is none, "--move-to and --put-back can't be used together",
    originals.is_empty() or put_back is none, "--originals and --put-back can't be used together"

Options is cli.Cli {
  places as "PATH",
  originals as "--originals FOLDER",
  move_to as "--move-to ASIDE",
  put_back as "--put-back ASIDE"
}

// Files are only ever moved, and folders made. Nothing is written, replaced or removed.
claim never uses files except [files.read, Spot.move_to, aside.make]

fn print_troubles(verb: Str, troubles: [Trouble]) {
  for file in troubles {
    io.print_error("dupes: {verb} {report.shown_name(file.name)}: {file.reason}")
  }
}

// Ranks the photos, and returns the removals that it reported.
fn print_report(edit found: Collection) -> List<Removal> {
  claim groups.are_safe(result, found.photos)

  groups.rank(edit found.photos)
  removals = rereading.removals(found.photos, edit found.unreadable)
  print_troubles("skipped", found.unreadable)
  Console.print(report.render(found.photos, removals, found.passed_over.size))
  removals
}

fn search(originals: [Path], places: [Path]) -> u8 {
  var found = collection.gather(places, originals: originals)
  _ = print_report(edit found)
  if found.unreadable.is_empty() { 0 } else { 1 }
}

fn move_to(folder: Path, as_typed: Str, originals: [Path], places: [Path]) -> u8 {
  // ASIDE isn't made, and nothing is moved, until it's been found to lie outside every FOLDER.
  claim before aside.make(made) { aside.is_outside(made, originals) }
  claim before setting_aside.set_aside(_, _, target) { aside.is_outside(target, originals) }

  aside.check_outside(folder, originals)
  aside.check(folder, originals + places)
  var found = collection.gather(places, aside.make(folder), originals)
  removals = print_report(edit found)
  if Stdout.flush() is :failed(reason) {
    return io.report(1, "dupes: nothing was moved, since the report was lost: {reason}")
  }

  outcome = setting_aside.set_aside(found, removals, folder)
  print_troubles("left", outcome.left)
  moved = "{outcome.copies.with_noun("copy", "copies")} ({outcome.bytes.with_commas()} bytes)"
  Console.print("Moved {moved} to {report.shown_name(as_typed)}.")
  if found.unreadable.is_empty() and outcome.left.is_empty() { 0 } else { 1 }
}

fn put_back(folder: Path, places: [Path]) -> u8 {
  aside.check(folder, places)
  outcome = putting_back.put_back(folder, places)
  print_troubles("left", outcome.left)
  Console.print("Put back {outcome.files.with_noun("file", "files")}.")
  if outcome.left.is_empty() { 0 } else { 1 }
}

fn run(options: Options) -> u8 {
  // Without an option, no file is changed.
  claim if options.move_to is none and options.put_back is none {
    Spot.move_to never called and aside.make never called
  }

  places = options.places.map(place => place.path())
  originals = options.originals.map(folder => folder.path())
  if options.move_to is some(folder) {
    return move_to(folder.path(), folder.text(), originals, places)
  }

  if options.put_back is some(folder) { return put_back(folder.path(), places) }
  search(originals, places)
}

fn main() -> u8 {
  options = cli.read<Options>("dupes") catch e { return cli.report(e) }
  run(options) catch e {
    match e {
      io.Error(error) => io.report(2, "dupes: {error}")
      aside.Refusal(refusal) => io.report(2, "dupes: {refusal}")
    }
  }
}
