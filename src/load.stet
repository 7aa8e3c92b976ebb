// Reads a picture file, a band of rows at a time.
import file_details
import io
import sha256 { Sha256 }
import ./netpbm { Header, Problem }
import ./picture { Digest, Picture, Survey }

// Small enough to stay in the processor's cache while it's worked on.
const band_bytes = 1 << 18

// Comments can make a header any length, so read more until it's complete.
fn read_header(file: io.File) -> Header {
  var start = List.filled(256, u8(0))
  loop {
    size = file.read_at(0, edit start)
    if size < start.size { return netpbm.parse_header(start[..size]) }
    return netpbm.parse_header(start) catch :cut_short {
      start.grow_by(start.size, 0)
      continue
    }
  }
}

fn survey_pixels(file: io.File, header: Header) -> Survey {
  layout = header.layout
  band_rows = min(band_bytes.ceil_div(layout.row_bytes()), layout.height)
  var buffer = List.filled(band_rows * layout.row_bytes(), u8(0)), survey = Survey(layout)
  for top in 0..layout.height by band_rows {
    edit band = buffer[..min(band_rows, layout.height - top) * layout.row_bytes()]
    size = file.read_at(header.size + top * layout.row_bytes(), edit band)
    if size < band.size { fail Problem.cut_short }
    if layout.max_value == 255 {
      survey.add_rows(band)
    } else {
      survey.add_rows(netpbm.to_eight_bits(band, layout.max_value))
    }
  }

  survey
}

// Hashes the samples at their full depth, and leaves out the header's spacing and comments.
fn digest_pixels(file: io.File, header: Header) -> Digest {
  layout = header.layout
  var hash = Sha256()
  hash.add("{layout.width} {layout.height} {layout.channels} {layout.max_value}\n")
  file.read_with(at: header.size, chunk => hash.add(chunk))
  hash.digest()
}

pub fn read_picture(path: Path) -> Picture {
  file = file_details.open_regular_file(path)
  file.fail_if_changed(() => {
    header = read_header(file)
    header.check_file_size(file.size())  // Nothing is allocated on the header's word alone.
    survey_pixels(file, header).finish(() => digest_pixels(file, header))
  })
}
