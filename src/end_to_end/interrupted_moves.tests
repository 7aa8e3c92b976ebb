// What the real main leaves if a move meets a kill, a failing disk, an edit or another run.
import file_details
import io
import sim
import server/scenarios { read_file, run_command, write_file }
import ../disk { snapshot }
import ../main { with_tool }
import ./samples { last_operation, shallow_2x2, shallow_4x4 }

// The names that files have, or had before they were set aside. Each has to be there just once.
fn snapshot_without_aside() -> Map<Text, (io.Stat, Int?)> {
  now = snapshot()
  merged = Map.of_pairs(now.map((name, file) => ("{name.trim_prefix("aside/")}", file)))
  expect merged.size == now.size
  merged
}

fn write_copies() {
  write_file("p/large.pgm", shallow_4x4)
  for name in ["p/a/small.pgm", "p/c.pgm"] { write_file(name, shallow_2x2) }
  file_details.make_hard_link("p/a/small.pgm", "p/hard.pgm")
}

test "a kill or a failing disk leaves each file whole, at its old path or its new one"
    with scenarios {
  option = each("--move-to", "--put-back")
  with_tool(() => {
    write_copies()
    before = snapshot()
    if option == "--put-back" { expect run_command("--move-to aside p").exit_code == 0 }

    // A move has to survive a kill. It isn't synced, so README.md says that a power cut may undo
    // it.
    ended = simulate(except: [:power_loss], () => run_command("{option} aside p"))
    expect snapshot_without_aside() == before and io.exists("p/large.pgm")
    for line in ended.stderr.lines() {
      rest = line.strip_prefix("dupes: left ") else continue
      expect io.Folder.open_to_read(".").exists(rest.cut(':').0)
    }

    expect run_command("--move-to aside p").exit_code == 0
    expect run_command("--put-back aside p").stdout == "Put back 3 files.\n"
    expect snapshot() == before
  })
}

test "a copy that's edited at any moment before its move stays" with scenarios {
  operation = each(1..=last_operation)
  with_tool(() => {
    write_file("p/large.pgm", shallow_4x4)
    write_file("p/small.pgm", shallow_2x2)
    (_, was_edited) = sim.pause_at_file_operation(
      operation,
      1m,
      () => run_command("--move-to aside p"),
      _ => write_file("p/small.pgm", "P5 3 1 255\nz0z"),
    )

    if operation == last_operation { expect was_edited is none }
    expect read_file("p/small.pgm") == was_edited.map(_ => "P5 3 1 255\nz0z")
    expect read_file("aside/p/small.pgm") is none | some(samples.shallow_2x2)
  })
}

test "a copy that can't be moved back is reported by its name in ASIDE" with scenarios {
  with_tool(() => {
    write_file("p/large.pgm", shallow_4x4)
    write_file("p/small.pgm", shallow_2x2)
    for operation in 1..last_operation {
      (ended, _) = sim.pause_at_file_operation(
        operation,
        1m,
        () => run_command("--move-to aside p"),
        _ => if not io.exists("p/small.pgm") { io.rename("p/large.pgm", "p/small.pgm") },
      )

      if not io.exists("p/large.pgm") {
        expect ended.exit_code == 1 and ended.stdout.contains("Moved 0 copies")
        expect ended.stderr.starts_with("dupes: left aside/p/small.pgm: its keeper has gone")
        expect read_file("p/small.pgm") == shallow_4x4
        expect read_file("aside/p/small.pgm") == shallow_2x2
        return
      }

      expect run_command("--put-back aside p").exit_code == 0
    }

    panic("no pause came just after the move")
  })
}

// The shorter path is kept, so each of these keeps the file that the other moves.
test "two runs at once never move both a copy and its keeper" with scenarios {
  operation = each(1..=last_operation)
  with_tool(() => {
    for name in ["p/a.pgm", "q/a.pgm"] { write_file(name, shallow_2x2) }
    before = snapshot()
    (_, second) = sim.pause_at_file_operation(
      operation,
      1m,
      () => run_command("--move-to aside p ./q"),
      _ => run_command("--move-to aside ./p q"),
    )

    if operation == last_operation { expect second is none }
    expect io.exists("p/a.pgm") != io.exists("q/a.pgm")
    expect snapshot_without_aside() == before
  })
}
