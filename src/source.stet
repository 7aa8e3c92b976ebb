// How the search reached a file, which is how it's opened, both at first and for the third check.
import file_details
import io
import ./spot { Spot }

pub type Source = named(Path) | below(Spot)

// What the report calls the file.
pub fn Source.name(self) -> Text {
  match self {
    :named(path) => path.display()
    :below(spot) => spot.name()
  }
}

// A caller that has the file's own folder open passes it, which saves looking up the whole path.
pub fn Source.open(self, own_folder: io.Folder? = none) -> io.File {
  match self {
    :named(path) => file_details.open_regular_file(path)
    :below(spot) => match own_folder {
      some(folder) => folder.open(spot.file_name())
      none => io.Folder.open_to_read(spot.top).open(spot.below)
    }
  }
}
