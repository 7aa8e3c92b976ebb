// What the real main does with --originals.
import file_details
import io
import sim
import server/scenarios { CommandResult, run_command, write_file }
import ../disk { snapshot }
import ../main { with_tool }
import ./samples {
  deep_2x2, last_operation, shallow_2x2, shallow_4x4, write_link, write_linked_folder,
}

test "an original is kept in place of a grainy edit that scores as sharper" with scenarios {
  with_tool(() => {
    smooth = ["00", "HH", "dd", "zz"].map(pair => pair.repeat(16)).join("")
    grainy = [".2", "FJ", "bf", "x|"].map(pair => pair.repeat(16)).join("")
    write_file("camera/2019/beach.pgm", "P5 64 2 255\n{smooth}")
    write_file("web/grainy.pgm", "P5 64 2 255\n{grainy}")
    (command, kept, removed) = each(
      ("--originals camera web", "camera/2019/beach.pgm", "web/grainy.pgm"),
      ("camera web", "web/grainy.pgm", "camera/2019/beach.pgm"),
    )
    stdout = """
      Group 1 wastes 140 B
        keep         64x2     140 B  {kept}
        remove       64x2     140 B  {removed}  (0 bits apart)

      Compared 2 pictures.
      Found 1 copy in 1 group, wasting 140 B (140 bytes).

      """
    expect run_command(command) == CommandResult { stdout }
  })
}

test "a FOLDER may lie inside a PATH, whose other pictures are grouped as usual" with scenarios {
  with_tool(() => {
    for name in ["p/camera/large.pgm", "p/l.pgm"] { write_file(name, shallow_4x4) }
    for name in ["p/camera/small.pgm", "p/camera-old/small.pgm"] { write_file(name, shallow_2x2) }
    write_file("p/wide.pgm", "P5 6 2 255\n00zzHH00zzHH")
    write_file("p/thin.pgm", "P5 3 1 255\n0zH")
    stdout = """
      Group 1 wastes 42 B
        keep          4x4      27 B  ./p/camera/large.pgm
        remove        4x4      27 B  p/l.pgm  (0 bits apart)
        remove        2x2      15 B  p/camera-old/small.pgm  (smaller, 0 bits apart)

      Group 2 wastes 14 B
        keep          6x2      23 B  p/wide.pgm
        remove        3x1      14 B  p/thin.pgm  (smaller, 0 bits apart)

      Compared 6 pictures.
      Found 3 copies in 2 groups, wasting 56 B (56 bytes).

      """
    expect run_command("--originals ./p/camera p") == CommandResult { stdout }
  })
}

test "a PATH inside a FOLDER holds only originals" with scenarios {
  with_tool(() => {
    write_file("p/large.pgm", shallow_4x4)
    write_file("p/old/small.pgm", shallow_2x2)
    expect run_command("--originals p p/old")
      == CommandResult { stdout: "Compared 2 pictures.\nFound no copies.\n" }
  })
}

test "a picture isn't removed for a smaller or shallower original" with scenarios {
  with_tool(() => {
    write_file("camera/a.pgm", shallow_2x2)
    write_file("web/a.pgm", each(shallow_4x4, deep_2x2))
    expect run_command("--originals camera web")
      == CommandResult { stdout: "Compared 2 pictures.\nFound no copies.\n" }
  })
}

test "the copies of several FOLDERs' originals are set aside, and put back" with scenarios {
  with_tool(() => {
    for name in ["scans/a", "phone/a", "a"] { write_file("p/{name}.pgm", shallow_2x2) }
    for name in ["scans/wall", "scans/wall2", "w", "w2"] {
      write_file("p/{name}.pgm", "P5 2 2 255\ndddd")
    }

    before = snapshot()
    stdout = """
      Group 1 wastes 30 B
        keep          2x2      15 B  p/scans/wall.pgm
        remove        2x2      15 B  p/w.pgm  (nearly blank, identical pixels)
        remove        2x2      15 B  p/w2.pgm  (nearly blank, identical pixels)

      Group 2 wastes 15 B
        keep          2x2      15 B  p/phone/a.pgm
        remove        2x2      15 B  p/a.pgm  (0 bits apart)

      Compared 7 pictures.
      Found 3 copies in 2 groups, wasting 45 B (45 bytes).
      Moved 3 copies (45 bytes) to aside.

      """
    expect run_command("--originals p/scans --originals p/phone --move-to aside p")
      == CommandResult { stdout }
    refused = run_command("--originals p/scans --put-back aside p")
    expect refused.exit_code == 2 and refused.stdout == ""
    expect refused.stderr.contains("--originals and --put-back can't be used together")
    expect run_command("--put-back aside p") == CommandResult { stdout: "Put back 3 files.\n" }
    expect snapshot() == before
  })
}

test "a FOLDER that isn't one is refused, and nothing is printed, made or moved" with scenarios {
  folder = each("nowhere", "p/large.pgm", "p/best.pgm", "broken")
  option = each("", "--move-to new")
  with_tool(() => {
    write_linked_folder()
    write_link("nowhere", "broken")
    before = snapshot()
    refused = run_command("--originals in --originals {folder} {option} p")
    expect refused.exit_code == 2 and refused.stdout == ""
    expect refused.stderr.starts_with("dupes: ") and refused.stderr.contains(folder)
    expect snapshot() == before and not io.exists("new")
  })
}

test "a FOLDER has to meet a PATH's conditions for a move, and isn't a PATH" with scenarios {
  rest = each(
    "aside/p --move-to aside p",
    "aside --move-to aside p",
    "p/../in --move-to new p",
    "/here/in --move-to new p",
    "p --move-to new",
    "p",
  )
  with_tool(() => {
    write_linked_folder()
    write_file("aside/p/large.pgm", shallow_4x4)
    before = snapshot()
    refused = run_command("--originals {rest}")
    expect refused.exit_code == 2 and refused.stdout == "" and refused.stderr.starts_with("dupes: ")
    expect snapshot() == before and not io.exists("new")
  })
}

// Both PATHs lead into the FOLDER a second time.
const overlapping_move = "--originals p/camera --move-to aside p p/camera/2019"

test "an original stays even if the disk fails as its folder is listed" with scenarios {
  with_tool(() => {
    write_file("p/large.pgm", shallow_4x4)
    write_file("p/camera/2019/may/small.pgm", shallow_2x2)
    ended = simulate(except: [:power_loss], () => run_command(overlapping_move))
    expect not ended.stdout.contains("remove") and io.exists("p/camera/2019/may/small.pgm")
  })
}

test "a picture that's saved in a FOLDER at any moment stays" with scenarios {
  operation = each(1..=last_operation)
  with_tool(() => {
    write_file("p/large.pgm", shallow_4x4)
    write_file("p/camera/2019/notes.txt", "notes\n")
    (ended, was_saved) = sim.pause_at_file_operation(
      operation,
      1m,
      () => run_command(overlapping_move),
      _ => write_file("p/camera/2019/small.pgm", shallow_2x2),
    )

    if operation == last_operation { expect was_saved is none }
    expect ended.stdout.ends_with("Found no copies.\nMoved 0 copies (0 bytes) to aside.\n")
  })
}

test "a named picture in a FOLDER is an original, whatever its extension" with scenarios {
  with_tool(() => {
    write_file("web/large.pgm", shallow_4x4)
    write_file("camera/scan.dat", shallow_2x2)
    file_details.make_hard_link("camera/scan.dat", "web/scan.pgm")
    expect run_command("--originals camera web ./camera/scan.dat") == CommandResult {
      stdout: "Compared 2 pictures, and passed over 1 other file.\nFound no copies.\n",
    }
  })
}

test "an ASIDE inside a FOLDER is refused, and one that's only inside a PATH isn't" with scenarios {
  with_tool(() => {
    write_file("p/cam/2019/wide.pgm", "P5 6 2 255\n00zzHH00zzHH")
    for name in ["p/a.pgm", "p/bb.pgm"] { write_file(name, shallow_2x2) }
    before = snapshot()
    for (folder, aside) in [("p/cam", "p/cam/aside"), ("./p/cam/", "p/cam/2019")] {
      refused = run_command("--originals {folder} --move-to {aside} p")
      expect refused.exit_code == 2 and refused.stdout == "" and refused.stderr.contains(aside)
      expect snapshot() == before and not io.exists("p/cam/aside")
    }

    stdout = """
      Group 1 wastes 15 B
        keep          2x2      15 B  p/a.pgm
        remove        2x2      15 B  p/bb.pgm  (0 bits apart)

      Compared 3 pictures.
      Found 1 copy in 1 group, wasting 15 B (15 bytes).
      Moved 1 copy (15 bytes) to p/cam-aside.

      """
    expect run_command("--originals p/cam --move-to p/cam-aside p") == CommandResult { stdout }
  })
}

// The test knows where each spelling leads, and so whether ASIDE is in the FOLDER.
test "a FOLDER never gains a file or a folder, however it and ASIDE are spelled" with scenarios {
  (folder, real_folder) = each(
    ("p/cam", "p/cam"),
    ("./p//cam/.", "p/cam"),
    ("to-cam", "p/cam"),
    ("to-p/cam/2019", "p/cam/2019"),
  )
  (aside, real_aside) = each(
    ("p/cam/new/deep", "p/cam/new/deep"),
    ("/here/p/cam/2019/", "p/cam/2019"),
    ("to-cam/2019/new", "p/cam/2019/new"),
    ("to-2019", "p/cam/2019"),
    ("to-2019/../new", "p/cam/new"),
    ("in/../p/cam/new", "p/cam/new"),
    ("p/camera", "p/camera"),
    ("p/cam/../new", "p/new"),
  )
  with_tool(() => {
    write_file("scans/notes.txt", "notes\n")
    write_file("p/cam/2019/notes.txt", "notes\n")
    for name in ["p/a.pgm", "p/bb.pgm"] { write_file(name, shallow_2x2) }
    write_link("p", "to-p")
    write_link("p/cam", "to-cam")
    write_link("p/cam/2019", "to-2019")
    top: Path = if real_folder == "p/cam" { "p/cam" } else { "p/cam/2019" }
    before = io.walk(top, _ => true).map(entry => entry.name)
    ended = run_command("--originals scans --originals {folder} --move-to {aside} p")
    expect io.walk(top, _ => true).map(entry => entry.name) == before
    if "{real_aside}/".starts_with("{real_folder}/") {
      expect ended.exit_code == 2 and ended.stdout == "" and ended.stderr.contains(aside)
      expect io.exists("p/bb.pgm")
    } else {
      expect ended.exit_code == 0 and snapshot().has("{real_aside}/p/bb.pgm")
    }
  })
}
