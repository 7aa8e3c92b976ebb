// Reads a picture file, a band of rows at a time.
import io
import sha256 { Sha256 }
import ./netpbm { EightBits, Header, Layout, Problem }
import ./picture { Picture, Survey }

// Small enough to stay in the processor's cache while it's worked on.
const band_bytes = 1 << 18

// Comments can make a header any length, so read more until it's complete.
fn read_header(file: io.File) -> Header {
  var start = List.filled(256, u8(0))
  loop {
    size = file.read_at(0, edit start)
    if size < start.size { return netpbm.parse_header(start[..size]) }
    return netpbm.parse_header(start) catch :cut_short {
      start.grow_by(start.size, 0)
      continue
    }
  }
}

fn survey_pixels(file: io.File, header: Header) -> Survey {
  layout = header.layout
  band_rows = min(band_bytes.ceil_div(layout.row_bytes()), layout.height)
  var buffer = List.filled(band_rows * layout.row_bytes(), u8(0)), survey = Survey(layout)
  for top in 0..layout.height by band_rows {
    edit band = buffer[..min(band_rows, layout.height - top) * layout.row_bytes()]
    size = file.read_at(header.size + top * layout.row_bytes(), edit band)
    if size < band.size { fail Problem.cut_short }
    survey.add_rows(EightBits(band, layout.max_value).samples())
  }

  survey
}

// A digest covers the samples at their full depth, and leaves out the header's spacing and
// comments.
fn start_digest(layout: Layout) -> Sha256 {
  var hash = Sha256()
  hash.add("{layout.width} {layout.height} {layout.channels} {layout.max_value}\n")
  hash
}

fn read_in_bands(file: io.File, size: Size) -> Picture {
  header = read_header(file)
  header.check_file_size(size)  // Nothing is allocated on the header's word alone.
  survey_pixels(file, header).finish(() => {
    var hash = start_digest(header.layout)
    file.read_with(at: header.size, chunk => hash.add(chunk))
    hash.digest()
  })
}

fn from_bytes(bytes: [u8]) -> Picture {
  header = netpbm.parse_header(bytes)
  header.check_file_size(bytes.size)
  (layout, stored) = (header.layout, bytes[header.size..])
  pixels = EightBits(stored, layout.max_value)
  picture.of_samples(layout, pixels.samples(), () => start_digest(layout).digest_with(stored))
}

// A file that's no larger than a band is read with one call, into `buffer`, which is only for
// reuse.
pub fn read_picture(file: io.File, edit buffer: List<u8>) -> Picture {
  file.fail_if_changed(() => {
    size = file.size()

    // A file that the system makes up, as in /proc, may have bytes though its size is 0.
    if size == 0 or size > band_bytes { return read_in_bands(file, size) }
    buffer.grow_to(size, 0)
    from_bytes(buffer[..file.read_at(0, edit buffer[..size])])
  })
}
