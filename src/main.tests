// These tests run the real main on a simulated machine. This file has its command line and exit
// codes, and end_to_end/ has the rest, by subject.
import file_details
import sim
import system { FsError }
import server/scenarios { CommandResult, read_file, run_command, start_command, write_file }
import ./canvas { Canvas }
import ./disk { snapshot }
import ./end_to_end/samples {
  last_operation, shallow_2x2, shallow_4x4, deep_2x2, write_link, write_linked_folder,
}

pub fn with_tool(scene: fn()) {
  scenarios.run(main, autostart: false, files: [("in/notes.txt", "hello")], scene)
}

test "each exit code" with scenarios {
  with_tool(() => {
    write_file("in/a.ppm", canvas.scene(1).file())
    expect run_command("in/notes.txt in/a.ppm in/a.ppm") == CommandResult {
      exit_code: 1,
      stdout: "Compared 1 picture.\nFound no copies.\n",
      stderr: "dupes: skipped in/notes.txt: not a binary PGM or PPM picture\n",
    }

    expect run_command("x")
      == CommandResult { exit_code: 2, stderr: "dupes: \"x\": no such file or folder\n" }
    expect run_command("").exit_code == 2
    expect run_command("--help").stdout.contains("usage")
  })
}

test "a reader that goes away ends the tool with 141" with scenarios {
  with_tool(() => {
    process = start_command("in")
    process.close_output()
    expect process.wait_for_exit(1m) == 141
  })
}

test "the help shows each option" with scenarios {
  with_tool(() => {
    expect run_command("--help").stdout
      .contains(each("--move-to ASIDE", "--put-back ASIDE", "--originals FOLDER"))
  })
}

test "an original is kept in place of a grainy edit that scores as sharper" with scenarios {
  with_tool(() => {
    smooth = ["00", "HH", "dd", "zz"].map(pair => pair.repeat(16)).join("")
    grainy = [".2", "FJ", "bf", "x|"].map(pair => pair.repeat(16)).join("")
    write_file("camera/2019/beach.pgm", "P5 64 2 255\n{smooth}")
    write_file("web/grainy.pgm", "P5 64 2 255\n{grainy}")
    (command, kept, removed) = each(
      ("--originals camera web", "camera/2019/beach.pgm", "web/grainy.pgm"),
      ("camera web", "web/grainy.pgm", "camera/2019/beach.pgm"),
    )
    stdout = """
      Group 1 wastes 140 B
        keep         64x2     140 B  {kept}
        remove       64x2     140 B  {removed}  (0 bits apart)

      Compared 2 pictures.
      Found 1 copy in 1 group, wasting 140 B (140 bytes).

      """
    expect run_command(command) == CommandResult { stdout }
  })
}

test "a FOLDER may lie inside a PATH, whose other pictures are grouped as usual" with scenarios {
  with_tool(() => {
    for name in ["p/camera/large.pgm", "p/l.pgm"] { write_file(name, shallow_4x4) }
    for name in ["p/camera/small.pgm", "p/camera-old/small.pgm"] { write_file(name, shallow_2x2) }
    write_file("p/wide.pgm", "P5 6 2 255\n00zzHH00zzHH")
    write_file("p/thin.pgm", "P5 3 1 255\n0zH")
    stdout = """
      Group 1 wastes 42 B
        keep          4x4      27 B  ./p/camera/large.pgm
        remove        4x4      27 B  p/l.pgm  (0 bits apart)
        remove        2x2      15 B  p/camera-old/small.pgm  (smaller, 0 bits apart)

      Group 2 wastes 14 B
        keep          6x2      23 B  p/wide.pgm
        remove        3x1      14 B  p/thin.pgm  (smaller, 0 bits apart)

      Compared 6 pictures.
      Found 3 copies in 2 groups, wasting 56 B (56 bytes).

      """
    expect run_command("--originals ./p/camera p") == CommandResult { stdout }
  })
}

test "a PATH inside a FOLDER holds only originals" with scenarios {
  with_tool(() => {
    write_file("p/large.pgm", shallow_4x4)
    write_file("p/old/small.pgm", shallow_2x2)
    expect run_command("--originals p p/old")
      == CommandResult { stdout: "Compared 2 pictures.\nFound no copies.\n" }
  })
}

test "a picture isn't removed for a smaller or shallower original" with scenarios {
  with_tool(() => {
    write_file("camera/a.pgm", shallow_2x2)
    write_file("web/a.pgm", each(shallow_4x4, deep_2x2))
    expect run_command("--originals camera web")
      == CommandResult { stdout: "Compared 2 pictures.\nFound no copies.\n" }
  })
}

test "the copies of several FOLDERs' originals are set aside, and put back" with scenarios {
  with_tool(() => {
    for name in ["scans/a", "phone/a", "a"] { write_file("p/{name}.pgm", shallow_2x2) }
    for name in ["scans/wall", "scans/wall2", "w", "w2"] {
      write_file("p/{name}.pgm", "P5 2 2 255\ndddd")
    }

    before = snapshot()
    stdout = """
      Group 1 wastes 30 B
        keep          2x2      15 B  p/scans/wall.pgm
        remove        2x2      15 B  p/w.pgm  (nearly blank, identical pixels)
        remove        2x2      15 B  p/w2.pgm  (nearly blank, identical pixels)

      Group 2 wastes 15 B
        keep          2x2      15 B  p/phone/a.pgm
        remove        2x2      15 B  p/a.pgm  (0 bits apart)

      Compared 7 pictures.
      Found 3 copies in 2 groups, wasting 45 B (45 bytes).
      Moved 3 copies (45 bytes) to aside.

      """
    expect run_command("--originals p/scans --originals p/phone --move-to aside p")
      == CommandResult { stdout }
    refused = run_command("--originals p/scans --put-back aside p")
    expect refused.exit_code == 2 and refused.stdout == ""
    expect refused.stderr.contains("--originals and --put-back can't be used together")
    expect run_command("--put-back aside p") == CommandResult { stdout: "Put back 3 files.\n" }
    expect snapshot() == before
  })
}

test "a FOLDER that isn't one is refused, and nothing is printed, made or moved" with scenarios {
  folder = each("nowhere", "p/large.pgm", "p/best.pgm", "broken")
  option = each("", "--move-to new")
  with_tool(() => {
    write_linked_folder()
    write_link("nowhere", "broken")
    before = snapshot()
    refused = run_command("--originals in --originals {folder} {option} p")
    expect refused.exit_code == 2 and refused.stdout == ""
    expect refused.stderr.starts_with("dupes: ") and refused.stderr.contains(folder)
    expect snapshot() == before and not io.exists("new")
  })
}

test "a FOLDER has to meet a PATH's conditions for a move, and isn't a PATH" with scenarios {
  rest = each(
    "aside/p --move-to aside p",
    "aside --move-to aside p",
    "p/../in --move-to new p",
    "/here/in --move-to new p",
    "p --move-to new",
    "p",
  )
  with_tool(() => {
    write_linked_folder()
    write_file("aside/p/large.pgm", shallow_4x4)
    before = snapshot()
    refused = run_command("--originals {rest}")
    expect refused.exit_code == 2 and refused.stdout == "" and refused.stderr.starts_with("dupes: ")
    expect snapshot() == before and not io.exists("new")
  })
}

// Both PATHs lead into the FOLDER a second time.
const overlapping_move = "--originals p/camera --move-to aside p p/camera/2019"

test "an original stays even if the disk fails as its folder is listed" with scenarios {
  with_tool(() => {
    write_file("p/large.pgm", shallow_4x4)
    write_file("p/camera/2019/may/small.pgm", shallow_2x2)
    ended = simulate(except: [:power_loss], () => run_command(overlapping_move))
    expect not ended.stdout.contains("remove") and io.exists("p/camera/2019/may/small.pgm")
  })
}

test "a picture that's saved in a FOLDER at any moment stays" with scenarios {
  operation = each(1..=last_operation)
  with_tool(() => {
    write_file("p/large.pgm", shallow_4x4)
    write_file("p/camera/2019/notes.txt", "notes\n")
    (ended, was_saved) = sim.pause_at_file_operation(
      operation,
      1m,
      () => run_command(overlapping_move),
      _ => write_file("p/camera/2019/small.pgm", shallow_2x2),
    )

    if operation == last_operation { expect was_saved is none }
    expect ended.stdout.ends_with("Found no copies.\nMoved 0 copies (0 bytes) to aside.\n")
  })
}

test "a named picture in a FOLDER is an original, whatever its extension" with scenarios {
  with_tool(() => {
    write_file("web/large.pgm", shallow_4x4)
    write_file("camera/scan.dat", shallow_2x2)
    file_details.make_hard_link("camera/scan.dat", "web/scan.pgm")
    expect run_command("--originals camera web ./camera/scan.dat") == CommandResult {
      stdout: "Compared 2 pictures, and passed over 1 other file.\nFound no copies.\n",
    }
  })
}

test "an ASIDE inside a FOLDER is refused, and one that's only inside a PATH isn't" with scenarios {
  with_tool(() => {
    write_file("p/cam/2019/wide.pgm", "P5 6 2 255\n00zzHH00zzHH")
    for name in ["p/a.pgm", "p/bb.pgm"] { write_file(name, shallow_2x2) }
    before = snapshot()
    for (folder, aside) in [("p/cam", "p/cam/aside"), ("./p/cam/", "p/cam/2019")] {
      refused = run_command("--originals {folder} --move-to {aside} p")
      expect refused.exit_code == 2 and refused.stdout == "" and refused.stderr.contains(aside)
      expect snapshot() == before and not io.exists("p/cam/aside")
    }

    stdout = """
      Group 1 wastes 15 B
        keep          2x2      15 B  p/a.pgm
        remove        2x2      15 B  p/bb.pgm  (0 bits apart)

      Compared 3 pictures.
      Found 1 copy in 1 group, wasting 15 B (15 bytes).
      Moved 1 copy (15 bytes) to p/cam-aside.

      """
    expect run_command("--originals p/cam --move-to p/cam-aside p") == CommandResult { stdout }
  })
}

// The test knows where each spelling leads, and so whether ASIDE is in the FOLDER.
test "a FOLDER never gains a file or a folder, however it and ASIDE are spelled" with scenarios {
  (folder, real_folder) = each(
    ("p/cam", "p/cam"),
    ("./p//cam/.", "p/cam"),
    ("to-cam", "p/cam"),
    ("to-p/cam/2019", "p/cam/2019"),
  )
  (aside, real_aside) = each(
    ("p/cam/new/deep", "p/cam/new/deep"),
    ("/here/p/cam/2019/", "p/cam/2019"),
    ("to-cam/2019/new", "p/cam/2019/new"),
    ("to-2019", "p/cam/2019"),
    ("to-2019/../new", "p/cam/new"),
    ("in/../p/cam/new", "p/cam/new"),
    ("p/camera", "p/camera"),
    ("p/cam/../new", "p/new"),
  )
  with_tool(() => {
    write_file("scans/notes.txt", "notes\n")
    write_file("p/cam/2019/notes.txt", "notes\n")
    for name in ["p/a.pgm", "p/bb.pgm"] { write_file(name, shallow_2x2) }
    write_link("p", "to-p")
    write_link("p/cam", "to-cam")
    write_link("p/cam/2019", "to-2019")
    top: Path = if real_folder == "p/cam" { "p/cam" } else { "p/cam/2019" }
    before = io.walk(top, _ => true).map(entry => entry.name)
    ended = run_command("--originals scans --originals {folder} --move-to {aside} p")
    expect io.walk(top, _ => true).map(entry => entry.name) == before
    if "{real_aside}/".starts_with("{real_folder}/") {
      expect ended.exit_code == 2 and ended.stdout == "" and ended.stderr.contains(aside)
      expect io.exists("p/bb.pgm")
    } else {
      expect ended.exit_code == 0 and snapshot().has("{real_aside}/p/bb.pgm")
    }
  })
}

// The ticket's pages are set in letters of 3 by 3 pixels, which all take the same amount of ink.
const glyphs: List<Text> = [
  "###.#..#.", "#.#.#.#.#", "##.#..##.", "#..#..###", ".##..#.##", ".#.###.#.",
]

const january: List<Text> = [
  "ab cdcee efeac eceeb cfe",
  "dfabc dcccf bcefa efcba ",
  "ee badaf aedce bfcaf fdc",
  "fdffb ebfad dbebe bceaf ",
  "ee fadbf ffdce fbcab ede",
  "fcecd fbbbe faaba cabba ",
  "eb dbded fbbfc efbab bae",
  "cedbb abeed edcbb bbdeb ",
  "ca fabba cbdcf cccec dad",
  "cbadd caadb afdff defde ",
  "ec cdede adcdf babec ace",
  "acfae fbfeb affbe abfce ",
]

const february: List<Text> = [
  "cc cdaff ddbab cbfae fef",
  "bdbeb dccde deeba baaac ",
  "ad aabbd bfbae efbdb dde",
  "aeffe fbaed ebbdf eedbf ",
  "bf eefad fabde ddfbb bbf",
  "bbedf aebdf bcdfc afccb ",
  "fc dbafc badaa cefcc dda",
  "afccc cccfc ddaaf abfce ",
  "bc aaccd bfffc ddecd ebb",
  "fcdeb faeac ffdcc eabbe ",
  "eb daddd befcf bafcd caa",
  "acefa bfcaa fecdc babbf ",
]

fn letter(lines: [Text]) -> Canvas {
  canvas.draw(128, 128, 1, (x, y, _) => {
    if not (8 <= x < 120 and 4 <= y < 124) { return 32 }
    if not (16 <= x < 112 and 16 <= y < 112 and x % 4 < 3 and y % 8 < 3) { return 120 }
    code = lines[y / 8 - 2][x / 4 - 4]
    if code != ' ' and glyphs[code - 'a'][y % 8 * 3 + x % 4] == '#' { 35 } else { 120 }
  })
}

// In the ticket's cases, white is 126.
fn write_case(name: Str, drawn: Canvas) {
  write_file(name, concat(["P5 {drawn.layout.width} {drawn.layout.height} 126\n", drawn.samples]))
}

test "letters with different text both stay, and a turned copy of one is found" with scenarios {
  with_tool(() => {
    write_case("p/jan.pgm", letter(january))
    write_case("p/feb.pgm", letter(february))
    write_case("p/jan-turned.pgm", letter(january).oriented(:half_turn))
    stdout = """
      Group 1 wastes 16.4 kB
        keep      128x128   16.4 kB  p/jan.pgm
        remove    128x128   16.4 kB  p/jan-turned.pgm  (turned upside down, 0 bits apart)

      Compared 3 pictures.
      Found 1 copy in 1 group, wasting 16.4 kB (16,399 bytes).

      """
    expect run_command("p") == CommandResult { stdout }
  })
}

test "a letter's smaller, lighter copy goes with it, and not with another letter" with scenarios {
  with_tool(() => {
    write_case("mail/jan.pgm", letter(january))
    write_case("mail/jan-small.pgm", letter(january).halved().toned(level => level + 3))
    stdout = """
      Group 1 wastes 4.1 kB
        keep      128x128   16.4 kB  mail/jan.pgm
        remove      64x64    4.1 kB  mail/jan-small.pgm  (smaller, 0 bits apart)

      Compared 2 pictures.
      Found 1 copy in 1 group, wasting 4.1 kB (4,109 bytes).

      """
    expect run_command("mail") == CommandResult { stdout }
    write_case("mail/jan.pgm", letter(february))
    expect run_command("mail").stdout == "Compared 2 pictures.\nFound no copies.\n"
  })
}

test "a photo and its backup with a black stripe both stay" with scenarios {
  with_tool(() => {
    photo = canvas.draw(48, 384, 1, (x, y, _) => {
      (across, down) = (F64(x), F64(y))
      level = 78.0
        + 30.0 * (across / 4.0).sin() * (down / 12.0).cos()
        + 10.0 * (across / 2.0 + down / 3.0).sin()
      level.round().to_int_clamped(0, 126)
    })

    write_case("p/photo.pgm", photo)
    write_case("p/damaged.pgm", photo.with_box(0, 193, 48, 1, 1))
    expect run_command("p") == CommandResult { stdout: "Compared 2 pictures.\nFound no copies.\n" }
  })
}

test "a photo with a pale weave and its larger, burnt-out copy both stay" with scenarios {
  with_tool(() => {
    photo = canvas.draw(64, 64, 1, (x, y, _) => {
      if y < 26 {
        return if (x / 2 + (y + 1) / 2) % 2 == 0 { 122 } else { 116 }
      }

      (66.0 + 30.0 * (F64(x) / 6.0).sin() * (F64(y) / 6.0).cos()).round().to_int_clamped(0, 126)
    })

    write_case("p/photo.pgm", photo)
    write_case("p/burnt.pgm", photo.resized(128, 128).toned(level => min(level + 15, 126)))
    expect run_command("p") == CommandResult { stdout: "Compared 2 pictures.\nFound no copies.\n" }
  })
}

// Each box has its left, top, width, height and level. The first is in front.
const boxes_on_white: List<(Int, Int, Int, Int, Int)> = [
  (15, 48, 24, 21, 48),
  (18, 6, 24, 12, 85),
  (24, 18, 24, 9, 103),
  (6, 42, 24, 12, 77),
  (30, 33, 21, 9, 63),
  (57, 33, 18, 10, 47),
  (1, 27, 12, 15, 81),
  (66, 78, 15, 12, 98),
  (60, 0, 6, 24, 89),
  (12, 0, 21, 9, 99),
  (66, 63, 9, 15, 79),
  (56, 43, 6, 18, 106),
  (36, 27, 15, 6, 42),
  (62, 51, 4, 21, 94),
  (24, 27, 27, 6, 103),
  (62, 43, 13, 5, 47),
  (42, 9, 6, 9, 103),
  (75, 69, 6, 9, 98),
  (13, 39, 38, 3, 77),
  (57, 63, 3, 15, 79),
  (60, 72, 21, 6, 79),
  (60, 61, 6, 11, 94),
]

test "a brightened, larger copy of a picture on white is found" with scenarios {
  with_tool(() => {
    photo = canvas.draw(96, 96, 1, (x, y, _) => {
      box = boxes_on_white.first_where(
        ((left, top, width, height, _)) => left <= x < left + width and top <= y < top + height
      )
      box?.4 else 126
    })

    write_case("camera/a.pgm", photo)
    write_case("web/a.pgm", photo.resized(192, 192).toned(level => min(level + 10, 126)))
    stdout = """
      Group 1 wastes 9.2 kB
        keep      192x192   36.9 kB  web/a.pgm
        remove      96x96    9.2 kB  camera/a.pgm  (smaller, 0 bits apart)

      Compared 2 pictures.
      Found 1 copy in 1 group, wasting 9.2 kB (9,229 bytes).

      """
    expect run_command("camera web") == CommandResult { stdout }
  })
}
