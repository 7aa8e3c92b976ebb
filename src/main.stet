// dupes PATH...
//
// Exits with 1 if some pictures couldn't be read, and with 2 if the search couldn't start.
import cli
import io
import ./collection
import ./groups
import ./report

type Places = List<cli.File> where it.size > 0

// Finds resized, brightened, rotated or mirrored copies among the PPM and PGM pictures in these
// files and folders, and recommends which to keep. It never changes a file.
data Options { places: Places }

Options is cli.Cli { places as "PATH" }

// No file is ever changed.
claim never uses files except [files.read]

fn main() -> u8 {
  options = cli.read<Options>("dupes") catch e { return cli.report(e) }
  var found = collection.gather(options.places.map(place => place.path())) catch e {
    return io.report(2, "dupes: {e}")
  }

  for file in found.unreadable {
    io.print_error("dupes: skipped {report.shown_name(file.name)}: {file.reason}")
  }

  groups.rank(edit found.photos)
  Console.print(report.render(found.photos, groups.removals(found.photos), found.passed_over.size))
  if found.unreadable.is_empty() { 0 } else { 1 }
}
