// The files and limits that the tests in this folder share.
import file_details
import server/scenarios { main_host, write_file }

// One gray picture at several sizes, with 8 bits and with 16.
pub const shallow_2x2 = "P5 2 2 255\n0Hdz"
pub const shallow_4x4 = "P5 4 4 255\n00HH00HHddzzddzz"
pub const deep_2x2 = "P5 2 2 65535\n00HHddzz"
pub const deep_4x4 = "P5 4 4 65535\n0000HHHH0000HHHHddddzzzzddddzzzz"

pub fn write_link(target: Path, at: Path) {
  main_host().edit_disk(fake => {
    with Fs, Disk, FileInfo, FileControl = edit fake { file_details.make_symlink(target, at) }
  })
}

pub fn write_linked_folder() {
  write_file("p/small.pgm", shallow_2x2)
  write_file("p/large.pgm", shallow_4x4)
  write_link("small.pgm", "p/best.pgm")
}

// More file operations than a run makes for one copy.
pub const last_operation = 110
