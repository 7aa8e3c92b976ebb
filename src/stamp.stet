// What shows whether a file is still the one that was read.
import system { FileTime }
import unix { Metadata }
import ./listing { FileId }

pub data Stamp {
  id: FileId,
  size: Int,
  modified: FileTime,
  changed: FileTime,  // gives away an edit that kept the size and put `modified` back
}

pub fn Stamp.new(file: Metadata) -> Stamp {
  Stamp {
    id: (file.device, file.inode),
    size: file.size,
    modified: file.modified,
    changed: file.changed,
  }
}
