// What's on the simulated disk, for other modules' tests to compare before and after a move.
import file_details
import io

// Every name in the working folder but those of folders, with what a move has to keep.
pub fn snapshot() -> Map<Text, (io.Stat, Int?)> {
  files = io.walk(".", _ => true).filter(entry => entry.stat.kind != :folder)
  Map.of(files, file => (file.name, (file.stat, file_details.metadata(file.path, false)?.mode)))
}
