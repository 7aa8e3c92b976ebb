// Finds the picture files in a folder and all those below it, listing several folders at once.
import cores
import file_details
import io
import ./trouble { Trouble }

// The same for every name that a file has.
pub type FileId = (Int, Int)

pub fn id_of(stat: io.Stat) -> FileId { (stat.device, stat.inode) }

pub fn id_of_folder(folder: io.Folder) -> FileId {
  metadata = file_details.metadata_of(folder)
  (metadata.device, metadata.inode)
}

pub data Found { name: Text, id: FileId, size: Int }

// `below` is the folder's path from the top, which ends in a slash unless it's empty.
pub data Subfolder { below: Text, id: FileId }

// Files that are next to each other in the order of their paths, and so are in one folder.
pub data Batch { folder: Subfolder, files: List<Found> }

// Enough to be worth handing to a core, and little enough that the cores finish together.
const batch_bytes = 1 << 22

pub data Listing {
  batches: List<Batch> = [],
  others: List<FileId> = [],       // links, and files whose names aren't a picture's
  unreadable: List<Trouble> = [],  // folders, each named by its path from the top
  subfolders: List<Subfolder> = [],
}

fn has_picture_extension(name: Str) -> Bool {
  ending = name.bytes.last_items(4)
  [".ppm", ".pgm", ".pnm"].any(extension => ending.equals_no_case_ascii(extension))
}

pub fn is_picture(entry: io.Entry) -> Bool {
  entry.stat.kind == :file and has_picture_extension(entry.name)
}

fn Listing.new(folder: Subfolder, take entries: List<io.Entry>) -> Listing {
  // With a slash on its name, a folder is sorted to where its files' paths belong.
  for edit entry in entries {
    if entry.stat.kind == :folder { entry.name.add("/") }
  }

  entries.sort_by(entry => entry.name[..])
  var listing = Listing {}, room = 0
  for entry in take entries {
    if entry.stat.kind == :folder {
      listing.subfolders.push(Subfolder { below: folder.below + entry.name, id: id_of(entry.stat) })
      room = 0
    } else if is_picture(entry) {
      if room <= 0 {
        listing.batches.push(Batch { folder, files: [] })
        room = batch_bytes
      }

      room -= entry.stat.size
      found = Found { id: id_of(entry.stat), size: entry.stat.size, name: take entry.name }
      listing.batches[listing.batches.size - 1].files.push(found)
    } else {
      listing.others.push(id_of(entry.stat))
    }
  }

  listing
}

fn list_below(top: io.Folder, folder: Subfolder) -> Listing {
  path = folder.below.trim_suffix("/")
  entries = top.list(path) catch e {
    if e.reason is :missing { return Listing {} }
    return Listing { unreadable: [Trouble { name: path, reason: "{e.reason}" }] }
  }

  Listing(folder, entries)
}

// Fails only if `place` itself can't be listed. The batches are in the order of their paths. The
// folders that are `left_out` aren't entered.
pub fn list_tree(place: Path, left_out: [FileId] = []) -> Listing {
  entries = io.list(place)
  top = io.Folder.open_to_read(place)
  var whole = Listing(Subfolder { below: "", id: id_of_folder(top) }, entries)
  while not whole.subfolders.is_empty() {
    whole.subfolders.retain(folder => not left_out.has(folder.id))
    level = replace(edit whole.subfolders, [])
    for part in take cores.map(level, folder => list_below(top, folder)) {
      Listing { batches, others, unreadable, subfolders } = take part
      whole.batches.append(batches)
      whole.others.append(others)
      whole.unreadable.append(unreadable)
      whole.subfolders.append(subfolders)
    }
  }

  whole.batches.sort_by(batch => batch.folder.below + batch.files[0].name)

  // The user is told of these in reverse order of their paths, which are compared a name at a time,
  // by bytes. So b comes first, then a-, and then a/z. It's the order that `io.walk` gives.
  whole.unreadable.sort_by(folder => folder.name.split('/').list())
  whole.unreadable.reverse()
  whole
}
