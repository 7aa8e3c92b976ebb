// What the real main makes of differences that are too fine for a thumbnail, and of burning out.
import server/scenarios { CommandResult, run_command, write_file }
import ../canvas { Canvas }
import ../main { with_tool }

// These pages are set in letters of 3 by 3 pixels, which all take the same amount of ink.
const glyphs: List<Text> = [
  "###.#..#.", "#.#.#.#.#", "##.#..##.", "#..#..###", ".##..#.##", ".#.###.#.",
]

const january: List<Text> = [
  "ab cdcee efeac eceeb cfe",
  "dfabc dcccf bcefa efcba ",
  "ee badaf aedce bfcaf fdc",
  "fdffb ebfad dbebe bceaf ",
  "ee fadbf ffdce fbcab ede",
  "fcecd fbbbe faaba cabba ",
  "eb dbded fbbfc efbab bae",
  "cedbb abeed edcbb bbdeb ",
  "ca fabba cbdcf cccec dad",
  "cbadd caadb afdff defde ",
  "ec cdede adcdf babec ace",
  "acfae fbfeb affbe abfce ",
]

const february: List<Text> = [
  "cc cdaff ddbab cbfae fef",
  "bdbeb dccde deeba baaac ",
  "ad aabbd bfbae efbdb dde",
  "aeffe fbaed ebbdf eedbf ",
  "bf eefad fabde ddfbb bbf",
  "bbedf aebdf bcdfc afccb ",
  "fc dbafc badaa cefcc dda",
  "afccc cccfc ddaaf abfce ",
  "bc aaccd bfffc ddecd ebb",
  "fcdeb faeac ffdcc eabbe ",
  "eb daddd befcf bafcd caa",
  "acefa bfcaa fecdc babbf ",
]

fn letter(lines: [Text]) -> Canvas {
  canvas.draw(128, 128, 1, (x, y, _) => {
    if not (8 <= x < 120 and 4 <= y < 124) { return 32 }
    if not (16 <= x < 112 and 16 <= y < 112 and x % 4 < 3 and y % 8 < 3) { return 120 }
    code = lines[y / 8 - 2][x / 4 - 4]
    if code != ' ' and glyphs[code - 'a'][y % 8 * 3 + x % 4] == '#' { 35 } else { 120 }
  })
}

// The header says that white is 126, so each level here counts about twice.
fn write_picture(name: Str, drawn: Canvas) {
  write_file(name, concat(["P5 {drawn.layout.width} {drawn.layout.height} 126\n", drawn.samples]))
}

test "letters with different text both stay, and a turned copy of one is found" with scenarios {
  with_tool(() => {
    write_picture("p/jan.pgm", letter(january))
    write_picture("p/feb.pgm", letter(february))
    write_picture("p/jan-turned.pgm", letter(january).oriented(:half_turn))
    stdout = """
      Group 1 wastes 16.4 kB
        keep      128x128   16.4 kB  p/jan.pgm
        remove    128x128   16.4 kB  p/jan-turned.pgm  (turned upside down, 0 bits apart)

      Compared 3 pictures.
      Found 1 copy in 1 group, wasting 16.4 kB (16,399 bytes).

      """
    expect run_command("p") == CommandResult { stdout }
  })
}

test "a letter's smaller, lighter copy goes with it, and not with another letter" with scenarios {
  with_tool(() => {
    write_picture("mail/jan.pgm", letter(january))
    write_picture("mail/jan-small.pgm", letter(january).halved().toned(level => level + 3))
    stdout = """
      Group 1 wastes 4.1 kB
        keep      128x128   16.4 kB  mail/jan.pgm
        remove      64x64    4.1 kB  mail/jan-small.pgm  (smaller, 0 bits apart)

      Compared 2 pictures.
      Found 1 copy in 1 group, wasting 4.1 kB (4,109 bytes).

      """
    expect run_command("mail") == CommandResult { stdout }
    write_picture("mail/jan.pgm", letter(february))
    expect run_command("mail").stdout == "Compared 2 pictures.\nFound no copies.\n"
  })
}

test "a photo and its backup with a black stripe both stay" with scenarios {
  with_tool(() => {
    photo = canvas.draw(48, 384, 1, (x, y, _) => {
      (across, down) = (F64(x), F64(y))
      level = 78.0
        + 30.0 * (across / 4.0).sin() * (down / 12.0).cos()
        + 10.0 * (across / 2.0 + down / 3.0).sin()
      level.round().to_int_clamped(0, 126)
    })

    write_picture("p/photo.pgm", photo)
    write_picture("p/damaged.pgm", photo.with_box(0, 193, 48, 1, 1))
    expect run_command("p") == CommandResult { stdout: "Compared 2 pictures.\nFound no copies.\n" }
  })
}

test "a photo with a pale weave and its larger, burnt-out copy both stay" with scenarios {
  with_tool(() => {
    photo = canvas.draw(64, 64, 1, (x, y, _) => {
      if y < 26 {
        return if (x / 2 + (y + 1) / 2) % 2 == 0 { 122 } else { 116 }
      }

      (66.0 + 30.0 * (F64(x) / 6.0).sin() * (F64(y) / 6.0).cos()).round().to_int_clamped(0, 126)
    })

    write_picture("p/photo.pgm", photo)
    write_picture("p/burnt.pgm", photo.resized(128, 128).toned(level => min(level + 15, 126)))
    expect run_command("p") == CommandResult { stdout: "Compared 2 pictures.\nFound no copies.\n" }
  })
}

test "a blacked-out copy replaces a photo whose shadows are flat, but not one with a weave"
    with scenarios {
  with_tool(() => {
    woven = canvas.draw(64, 64, 1, (x, y, _) => {
      if y < 26 {
        return if (x / 2 + (y + 1) / 2) % 2 == 0 { 5 } else { 11 }
      }

      (62.0 + 30.0 * (F64(x) / 6.0).sin() * (F64(y) / 6.0).cos()).round().to_int_clamped(0, 126)
    })

    flat = canvas.draw(64, 48, 1, (x, y, _) => {
      if y < 20 { return 8 }
      (62.0 + 30.0 * (F64(x) / 9.0).cos() * (F64(y) / 5.0).sin()).round().to_int_clamped(0, 126)
    })

    for (name, photo) in [("woven", woven), ("flat", flat)] {
      larger = photo.resized(2 * photo.layout.width, 2 * photo.layout.height)
      write_picture("p/{name}.pgm", photo)
      write_picture("p/{name}-dark.pgm", larger.toned(level => max(level - 15, 1)))
    }

    stdout = """
      Group 1 wastes 3.1 kB
        keep       128x96   12.3 kB  p/flat-dark.pgm
        remove      64x48    3.1 kB  p/flat.pgm  (smaller, 3 bits apart)

      Compared 4 pictures.
      Found 1 copy in 1 group, wasting 3.1 kB (3,085 bytes).

      """
    expect run_command("p") == CommandResult { stdout }
  })
}

// Each box has its left, top, width, height and level. The first is in front.
const boxes_on_white: List<(Int, Int, Int, Int, Int)> = [
  (15, 48, 24, 21, 48),
  (18, 6, 24, 12, 85),
  (24, 18, 24, 9, 103),
  (6, 42, 24, 12, 77),
  (30, 33, 21, 9, 63),
  (57, 33, 18, 10, 47),
  (1, 27, 12, 15, 81),
  (66, 78, 15, 12, 98),
  (60, 0, 6, 24, 89),
  (12, 0, 21, 9, 99),
  (66, 63, 9, 15, 79),
  (56, 43, 6, 18, 106),
  (36, 27, 15, 6, 42),
  (62, 51, 4, 21, 94),
  (24, 27, 27, 6, 103),
  (62, 43, 13, 5, 47),
  (42, 9, 6, 9, 103),
  (75, 69, 6, 9, 98),
  (13, 39, 38, 3, 77),
  (57, 63, 3, 15, 79),
  (60, 72, 21, 6, 79),
  (60, 61, 6, 11, 94),
]

test "a brightened, larger copy of a picture on white is found" with scenarios {
  with_tool(() => {
    photo = canvas.draw(96, 96, 1, (x, y, _) => {
      box = boxes_on_white.first_where(
        ((left, top, width, height, _)) => left <= x < left + width and top <= y < top + height
      )
      box?.4 else 126
    })

    write_picture("camera/a.pgm", photo)
    write_picture("web/a.pgm", photo.resized(192, 192).toned(level => min(level + 10, 126)))
    stdout = """
      Group 1 wastes 9.2 kB
        keep      192x192   36.9 kB  web/a.pgm
        remove      96x96    9.2 kB  camera/a.pgm  (smaller, 0 bits apart)

      Compared 2 pictures.
      Found 1 copy in 1 group, wasting 9.2 kB (9,229 bytes).

      """
    expect run_command("camera web") == CommandResult { stdout }
  })
}
