// Moves the pictures that ASIDE holds for some folders back into them.
import io
import system { FsError }
import ./aside { home_of }
import ./listing
import ./spot { Spot }
import ./trouble { Trouble }

pub data Outcome { files: Int = 0, left: List<Trouble> = [] }

// What ASIDE holds, by its path there. That counts each name once, however the folders overlap.
type Held { destinations: Map<Text, Spot> = Map(), unreadable: Map<Text, FsError> = Map() }

fn joined(folder: Str, name: Str) -> Text { home_of("{folder}/{name}") }

fn Held.look_for(edit self, top: io.Folder, place: Path) {
  home = home_of(place.display())
  entries = top.walk(
    home,
    _ => true,
    (below, e) => { @unreadable[joined(home, below)] = e.reason },
  ) catch e {
    if e.reason is not :missing | :not_folder | :link { @unreadable[home] = e.reason }
    return
  }

  for entry in entries {
    if listing.is_picture(entry) {
      @destinations[joined(home, entry.name)] = Spot { top: place, below: entry.name }
    }
  }
}

// Fails only if `aside` itself can't be opened.
pub fn put_back(aside: Path, places: [Path]) -> Outcome {
  top = io.Folder.open_to_read(aside)
  var held = Held {}, outcome = Outcome {}

  // The innermost folder comes last, and wins. It may be a link that the outer ones don't follow.
  for place in places.sorted_by(place => home_of(place.display()).size) {
    held.look_for(top, place)
  }

  for below, reason in held.unreadable {
    outcome.left.push(Trouble { name: Spot { top: aside, below }.name(), reason: "{reason}" })
  }

  for below, destination in held.destinations {
    from = Spot { top: aside, below }
    from.move_to(destination) catch e {
      outcome.left.push(Trouble { name: from.name(), reason: "{e.reason}" })
      continue
    }

    outcome.files += 1
  }

  outcome
}
