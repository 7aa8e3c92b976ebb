// Finds the copies among photos, reading parts of their files again for the third check.
import file_details
import io
import ./area { Area }
import ./closeup
import ./groups { Removal }
import ./netpbm { EightBits }
import ./picture { Photo }
import ./plane { Plane }
import ./stamp { Stamp }
import ./trouble { Trouble }

// One call reads up to about this many bytes, and reads across gaps of up to this many.
const band_bytes = 1 << 16
const widest_gap = 2048

fn read_area(file: io.File, photo: Photo, area: Area) -> Plane {
  layout = photo.picture.layout
  (row_bytes, pixel_bytes) = (layout.row_bytes(), layout.row_bytes() / layout.width)
  header_size = photo.stamp.size - layout.height * row_bytes
  (first, wanted) = (header_size + area.across.from * pixel_bytes, area.across.size() * pixel_bytes)
  band_rows = if row_bytes - wanted > widest_gap { 1 } else { band_bytes.ceil_div(row_bytes) }
  var plane = Plane.filled(area, 0)
  var buffer = List.filled((min(band_rows, area.down.size()) - 1) * row_bytes + wanted, u8(0))
  for band in area.down.pieces(band_rows) {
    edit bytes = buffer[..(band.size() - 1) * row_bytes + wanted]
    size = file.read_at(first + band.from * row_bytes, edit bytes)
    if size < bytes.size { fail file.error(:changed) }
    for y in band.from..band.end {
      stored = bytes[(y - band.from) * row_bytes..][..wanted]
      pixels = EightBits(stored, layout.max_value) catch _ {
        fail file.error(:changed)  // Its samples were all in range when it was first read.
      }

      plane.set_row(y, pixels.samples(), layout.channels)
    }
  }

  plane
}

// The photo at this position couldn't be read again.
data Lapse { position: Size, reason: Text }

// Fails unless the file's size and times are still those from when it was first read.
fn read_again(photos: [Photo], position: Size, area: Area) -> Plane {
  photo = photos[position]
  {
    file = photo.source.open()
    plane = read_area(file, photo, area)
    now = Stamp(file_details.metadata_of(file))
    if Stamp { ..now, id: photo.stamp.id } != photo.stamp { fail file.error(:changed) }
    plane
  } catch e {
    fail Lapse { position, reason: "{e.reason}" }
  }
}

port Lapses {
  note(lapse: Lapse)
  reasons() -> Map<Size, Text>
}

// Every core adds to this.
locked type LapseList { by_position: Map<Size, Text> = Map() }

LapseList is Lapses {
  fn note(edit self, lapse: Lapse) { @by_position[lapse.position] = lapse.reason }
  fn reasons(self) -> Map<Size, Text> { @by_position }
}

// A pair that can't be read again isn't a match, and the file at fault is added to `unreadable`.
pub fn removals(photos: [Photo], edit unreadable: List<Trouble>) -> List<Removal> {
  claim if groups.is_ranked(photos) { groups.are_safe(result, photos) }

  with Lapses = LapseList {} {
    found = groups.removals(photos, (at, entry, edit telltales) => {
      closeup.agree(
        photos[at].picture,
        photos[entry.position].picture,
        entry.way,
        edit telltales,
        area => read_again(photos, at, area),
        area => read_again(photos, entry.position, area),
      ) catch lapse {
        Lapses.note(lapse)
        false
      }
    })

    for lapse in Lapses.reasons().entry_list().sorted_by(lapse => lapse.key) {
      unreadable.push(Trouble { name: photos[lapse.key].name, reason: lapse.value })
    }

    found
  }
}
