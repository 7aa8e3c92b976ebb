// One name of a file, and the only way that this program moves one.
import file_details
import io
import ./stamp { Stamp }

// A path below a folder that the user named. `top` may be a link, but none below it is followed.
pub data Spot { top: Path, below: Text }

pub fn prefix_of(place: Path) -> Text { "{place.display().trim_suffix("/")}/" }

pub fn Spot.name(self) -> Text { prefix_of(@top) + @below }

pub fn Spot.file_name(self) -> Str { @below.cut_last('/').1 else @below }

// Returns none if nothing has this name.
pub fn Spot.stamp(self) -> Stamp? {
  Stamp(try file_details.metadata_in(io.Folder.open_to_read(@top), @below))
}

// One rename, so a kill leaves the file whole at either end. It fails if the name is taken, or is
// on another disk. Nothing is synced, since that would take minutes for a large collection.
pub fn Spot.move_to(self, to: Spot) {
  claim never uses files except [
    files.read,
    io.Folder.open_to_edit,
    io.Folder.make_folders,
    io.Folder.rename_new,
  ]

  (source, target) = (io.Folder.open_to_edit(@top), io.Folder.open_to_edit(to.top))
  if to.below.cut_last('/') is (folder, some(_)) { target.make_folders(folder, durable: false) }
  source.rename_new(@below, to.below, durable: false, into: target)
}
