// Moves the copies that the report says to remove into ASIDE.
import ./aside { home_of }
import ./collection { Collection }
import ./groups { Removal }
import ./spot { Spot }
import ./stamp { Stamp }
import ./trouble { Trouble }

// `copies` and `bytes` count only the copies whose names all moved.
pub data Outcome { copies: Int = 0, bytes: Int = 0, left: List<Trouble> = [] }

data Keeper { spot: Spot, stamp: Stamp }

data Obstacle { reason: Text }

spec fn was_seen(spot: Spot, stamp: Stamp) -> Bool {
  any Spot.stamp(seen) returned now { seen == spot and now == stamp }
}

fn confirm(subject: Str, spot: Spot, stamp: Stamp) {
  now = spot.stamp() catch e {
    fail Obstacle { reason: "{subject} can't be checked: {e.reason}" }
  }

  if now != stamp {
    fail Obstacle { reason: "{subject} has gone or changed since it was read" }
  }
}

fn Keeper.confirm(self) { confirm("its keeper", @spot, @stamp) }

fn move_if_unchanged(name: Spot, stamp: Stamp, keeper: Keeper, home: Spot) {
  // A name only moves once it and its keeper have been seen with their stamps.
  claim before Spot.move_to(from, _) {
    from == name and was_seen(name, stamp) and was_seen(keeper.spot, keeper.stamp)
  }

  confirm("it", name, stamp)
  keeper.confirm()
  name.move_to(home) catch e { fail Obstacle { reason: "{e.reason}" } }
}

// Moving a file changes its stamp, so this returns the one that its other names now have. Some
// disks give a moved file a new id, so that isn't compared.
fn confirm_arrival(home: Spot, stamp: Stamp) -> Stamp {
  found = home.stamp() catch e { fail Obstacle { reason: "it can't be checked: {e.reason}" } }
  if found is some(now) and now.size == stamp.size and now.modified == stamp.modified {
    return Stamp { ..stamp, changed: now.changed }
  }

  fail Obstacle { reason: "it changed as it was moved" }
}

// Returns the copy's new stamp.
fn move_name(name: Spot, stamp: Stamp, keeper: Keeper, aside: Path) -> Stamp {
  // A move only counts if the keeper was still in place after it.
  claim if succeeds {
    Spot.move_to returned _
      and after Spot.move_to(_, _) returned _ { was_seen(keeper.spot, keeper.stamp) }
  }

  home = Spot { top: aside, below: home_of(name.name()) }
  move_if_unchanged(name, stamp, keeper, home) catch e {
    fail Trouble { name: name.name(), reason: e.reason }
  }

  // Look again, or two runs at once could each move the file that the other keeps.
  {
    keeper.confirm()
    confirm_arrival(home, stamp)
  } catch e {
    home.move_to(name) catch error {
      fail Trouble { name: home.name(), reason: "{e.reason}, and it can't go back: {error.reason}" }
    }

    fail Trouble { name: name.name(), reason: e.reason }
  }
}

// Returns the names that didn't move.
fn move_copy(found: Collection, removal: Removal, aside: Path) -> List<Trouble> {
  kept = found.photos[removal.keeper].stamp
  keeper = Keeper { spot: found.spots.of(kept.id)[0], stamp: kept }
  var stamp = found.photos[removal.duplicate].stamp, left = List<Trouble>()
  for name in found.spots.of(stamp.id) {
    stamp = move_name(name, stamp, keeper, aside) catch file {
      left.push(file)
      continue
    }
  }

  left
}

// `found` comes from a search that left `aside` out.
pub fn set_aside(found: Collection, removals: [Removal], aside: Path) -> Outcome {
  proved require groups.are_safe(removals, found.photos)

  // Only the reported copies are set aside, and never one that's kept for another.
  claim before move_copy(_, removal, _) {
    removals.has(removal) and every other in removals { other.keeper != removal.duplicate }
  }

  // No original is set aside.
  claim before move_copy(_, removal, _) { not found.photos[removal.duplicate].is_original }

  claim never uses Spot.move_to except [move_copy]

  var outcome = Outcome {}
  for removal in removals {
    left = move_copy(found, removal, aside)
    if left.is_empty() {
      outcome.copies += 1
      outcome.bytes += found.photos[removal.duplicate].file_size
    }

    outcome.left.append(left)
  }

  outcome
}
