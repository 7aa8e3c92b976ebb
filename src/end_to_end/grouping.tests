// Which copy the real main keeps, and how it reports the groups.
import server/scenarios { CommandResult, run_command, write_file }
import ../canvas
import ../main { with_tool }
import ../orientation { Orientation }
import ./samples { deep_2x2, deep_4x4, shallow_2x2, shallow_4x4 }

test "copies are grouped around the best one, and their space is totaled" with scenarios {
  with_tool(() => {
    (beach, hill) = (canvas.scene(1), canvas.scene(2))
    write_file("in/beach.ppm", beach.file())
    write_file("in/b.ppm", beach.resized(48, 36).file())
    write_file("in/hill.ppm", hill.file())
    write_file("in/h1.ppm", hill.blurred().file())
    write_file("in/hill-2.ppm", hill.toned(level => level + 40).oriented(:turned_left).file())
    write_file("in/other.ppm", canvas.scene(3).file())
    stdout = """
      Group 1 wastes 41.5 kB
        keep        96x72   20.7 kB  in/hill.ppm
        remove      72x96   20.7 kB  in/hill-2.ppm  (turned left, 0 bits apart)
        remove      96x72   20.7 kB  in/h1.ppm  (0 bits apart)

      Group 2 wastes 5.2 kB
        keep        96x72   20.7 kB  in/beach.ppm
        remove      48x36    5.2 kB  in/b.ppm  (smaller, 5 bits apart)

      Compared 6 pictures, and passed over 1 other file.
      Found 3 copies in 2 groups, wasting 46.7 kB (46,695 bytes).

      """
    expect run_command("in") == CommandResult { stdout }
  })
}

test "a copy is found in every orientation" with scenarios {
  way = each(Orientation.all[1..])
  with_tool(() => {
    write_file("in/a.ppm", canvas.scene(1).file())
    write_file("in/b.ppm", canvas.scene(1).oriented(way).file())
    expect run_command("in").stdout.contains("in/b.ppm  ({way.label}, 0 bits apart)")
  })
}

test "all eight orientations make one group, and the report names each" with scenarios {
  with_tool(() => {
    pixels = "FJ6kPU9541PZwIpm3EXYNHnBq6GDyx1rfpGpHCAJIetkzssu"
      + "N5scLgOWFBFUH5yxqtyZrJ0wIajuJsmWCQRcIRSAEJGqp252"
    drawn = canvas.draw(8, 4, 3, (x, y, color) => pixels[24 * y + 3 * x + color])
    for n, name in ["a.ppm", "b.ppm", "c.PPM", "d.pnm", "e.ppm", "f.ppm", "g.ppm", "h.ppm"] {
      turned = drawn.oriented(Orientation.all[n])
      header = "P6 {turned.layout.width} {turned.layout.height} 255\n"
      write_file("p/{name}", concat([header, turned.samples]))
    }

    stdout = """
      Group 1 wastes 749 B
        keep          8x4     107 B  p/a.ppm
        remove        4x8     107 B  p/b.ppm  (turned right, 0 bits apart)
        remove        8x4     107 B  p/c.PPM  (turned upside down, 0 bits apart)
        remove        4x8     107 B  p/d.pnm  (turned left, 0 bits apart)
        remove        8x4     107 B  p/e.ppm  (mirrored, 0 bits apart)
        remove        4x8     107 B  p/f.ppm  (mirrored and turned right, 0 bits apart)
        remove        8x4     107 B  p/g.ppm  (mirrored top to bottom, 0 bits apart)
        remove        4x8     107 B  p/h.ppm  (mirrored and turned left, 0 bits apart)

      Compared 8 pictures.
      Found 7 copies in 1 group, wasting 749 B (749 bytes).

      """
    expect run_command("p") == CommandResult { stdout }
  })
}

// One scene at three widths. Each has nearly the proportions of the next.
const waves = embed "waves/"

test "a copy of a copy stays, unless it matches the picture that's kept" with scenarios {
  with_tool(() => {
    for (name, bytes) in waves { write_file("p/{name}", bytes) }
    stdout = """
      Group 1 wastes 2.0 kB
        keep        64x32    2.1 kB  p/64.pgm
        remove      62x32    2.0 kB  p/62.pgm  (smaller, 5 bits apart)

      Compared 3 pictures.
      Found 1 copy in 1 group, wasting 2.0 kB (1,997 bytes).

      """
    expect run_command("p") == CommandResult { stdout }
    narrow = """
      Group 1 wastes 1.9 kB
        keep        62x32    2.0 kB  p/62.pgm
        remove      60x32    1.9 kB  p/60.pgm  (smaller, 3 bits apart)

      Compared 2 pictures.
      Found 1 copy in 1 group, wasting 1.9 kB (1,933 bytes).

      """
    expect run_command("p/60.pgm p/62.pgm") == CommandResult { stdout: narrow }
  })
}

test "gray that's saved in three channels is a copy, unless it's tinted" with scenarios {
  with_tool(() => {
    write_file("scan", shallow_4x4)
    write_file("p/three\nchannels.ppm", "P6 2 2 255\n000HHHdddzzz")
    write_file("p/tinted.ppm", "P6 2 2 255\n200JHHfdd|zz")
    stdout = """
      Group 1 wastes 23 B
        keep          4x4      27 B  scan
        remove        2x2      23 B  "p/three\\nchannels.ppm"  (smaller, 0 bits apart)

      Compared 3 pictures.
      Found 1 copy in 1 group, wasting 23 B (23 bytes).

      """
    expect run_command("p scan") == CommandResult { stdout }
  })
}

test "blank pictures are grouped only when identical" with scenarios {
  with_tool(() => {
    for (name, pixels) in [("a", "xxxy"), ("b", "xxxy"), ("c", "xxyx"), ("d", "xxxx")] {
      write_file("in/{name}.pgm", "P5 2 2 255\n{pixels}")
    }

    stdout = run_command("in").stdout
    expect stdout.contains("in/b.pgm  (nearly blank, identical pixels)")
    expect stdout.contains("Found 1 copy in 1 group, wasting 15 B")
  })
}

test "a blank picture is a copy whatever its comments, but not if it's turned or lighter"
    with scenarios {
  with_tool(() => {
    write_file("p/a.pgm", "P5 2 2 255\nddde")
    write_file("p/b.pgm", "P5\n# again\n2 2\n255\nddde")
    write_file("p/turned.pgm", "P5 2 2 255\neddd")
    write_file("p/lighter.pgm", "P5 2 2 255\neeef")
    stdout = """
      Group 1 wastes 23 B
        keep          2x2      15 B  p/a.pgm
        remove        2x2      23 B  p/b.pgm  (nearly blank, identical pixels)

      Compared 4 pictures.
      Found 1 copy in 1 group, wasting 23 B (23 bytes).

      """
    expect run_command("p") == CommandResult { stdout }
  })
}

test "a master is kept in place of its export" with scenarios {
  with_tool(() => {
    write_file("p/master.pgm", deep_2x2)
    write_file("p/web.pgm", shallow_2x2)
    stdout = """
      Group 1 wastes 15 B
        keep          2x2      21 B  p/master.pgm
        remove        2x2      15 B  p/web.pgm  (0 bits apart)

      Compared 2 pictures.
      Found 1 copy in 1 group, wasting 15 B (15 bytes).

      """
    expect run_command("p") == CommandResult { stdout }
  })
}

test "a picture is kept in place of a 4-bit version that passes for sharper" with scenarios {
  with_tool(() => {
    smooth = [34, 51, 85, 102].flat_map(level => List.filled(32, u8(level)))
    rough = [1, 2, 4, 5].flat_map(level => List.filled_by(32, x => u8(level + x % 2 * 2)))
    write_file("p/original.pgm", concat(["P5 64 2 255\n", smooth]))
    write_file("p/rough-4-bit.pgm", concat(["P5 64 2 15\n", rough]))
    stdout = """
      Group 1 wastes 139 B
        keep         64x2     140 B  p/original.pgm
        remove       64x2     139 B  p/rough-4-bit.pgm  (0 bits apart)

      Compared 2 pictures.
      Found 1 copy in 1 group, wasting 139 B (139 bytes).

      """
    expect run_command("p") == CommandResult { stdout }
  })
}

test "a master and its shallower enlargement both stay" with scenarios {
  with_tool(() => {
    write_file("p/master.pgm", deep_2x2)
    write_file("p/poster.pgm", shallow_4x4)
    expect run_command("p") == CommandResult { stdout: "Compared 2 pictures.\nFound no copies.\n" }
  })
}

test "a copy goes with the best kept picture that's at least as deep" with scenarios {
  with_tool(() => {
    write_file("p/poster.pgm", "P5 8 8 255\n{"0000HHHH".repeat(4)}{"ddddzzzz".repeat(4)}")
    write_file("p/master.pgm", deep_4x4)
    write_file("p/proof.pgm", deep_2x2)
    write_file("p/web.pgm", shallow_2x2)
    stdout = """
      Group 1 wastes 21 B
        keep          4x4      45 B  p/master.pgm
        remove        2x2      21 B  p/proof.pgm  (smaller, 0 bits apart)

      Group 2 wastes 15 B
        keep          8x8      75 B  p/poster.pgm
        remove        2x2      15 B  p/web.pgm  (smaller, 0 bits apart)

      Compared 4 pictures.
      Found 2 copies in 2 groups, wasting 36 B (36 bytes).

      """
    expect run_command("p") == CommandResult { stdout }
  })
}

test "12 bits are deeper than 10, though both take two bytes" with scenarios {
  with_tool(() => {
    ten: List<u8> = [1, 17, 1, 85, 2, 18, 3, 18]
    twelve: List<u8> = [4, 68, 5, 85, 8, 72, 12, 76]
    write_file("p/ten.pgm", concat(["P5 2 2 1023\n", ten]))
    write_file("p/twelve.pgm", concat(["P5 2 2 4095\n", twelve]))
    write_file("p/twelve-copy.pgm", concat(["P5 2 2 4095\n", twelve]))
    stdout = """
      Group 1 wastes 40 B
        keep          2x2      20 B  p/twelve.pgm
        remove        2x2      20 B  p/twelve-copy.pgm  (0 bits apart)
        remove        2x2      20 B  p/ten.pgm  (0 bits apart)

      Compared 3 pictures.
      Found 2 copies in 1 group, wasting 40 B (40 bytes).

      """
    expect run_command("p") == CommandResult { stdout }
  })
}

test "blank pictures of different depths both stay" with scenarios {
  with_tool(() => {
    write_file("p/wall.pgm", "P5 2 2 255\ndddd")
    write_file("p/wall-16.pgm", "P5 2 2 65535\ndddddddd")
    expect run_command("p") == CommandResult { stdout: "Compared 2 pictures.\nFound no copies.\n" }
  })
}
