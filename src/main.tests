// These tests run the real main on a simulated machine.
import server/scenarios { CommandResult, run_command, start_command, write_file }
import ./canvas
import ./orientation { Orientation }

fn with_tool(scene: fn()) {
  scenarios.run(main, autostart: false, files: [("in/notes.txt", "hello")], scene)
}

test "copies are grouped around the best one, and their space is totaled" with scenarios {
  with_tool(() => {
    (beach, hill) = (canvas.scene(1), canvas.scene(2))
    write_file("in/beach.ppm", beach.file())
    write_file("in/b.ppm", beach.resized(48, 36).file())
    write_file("in/hill.ppm", hill.file())
    write_file("in/h1.ppm", hill.blurred().file())
    write_file("in/hill-2.ppm", hill.toned(level => level + 40).oriented(:turned_left).file())
    write_file("in/other.ppm", canvas.scene(3).file())
    stdout = """
      Group 1 wastes 41.5 kB
        keep        96x72   20.7 kB  in/hill.ppm
        remove      72x96   20.7 kB  in/hill-2.ppm  (turned left, 0 bits apart)
        remove      96x72   20.7 kB  in/h1.ppm  (0 bits apart)

      Group 2 wastes 5.2 kB
        keep        96x72   20.7 kB  in/beach.ppm
        remove      48x36    5.2 kB  in/b.ppm  (smaller, 5 bits apart)

      Compared 6 pictures, and passed over 1 other file.
      Found 3 copies in 2 groups, wasting 46.7 kB (46,695 bytes).

      """
    expect run_command("in") == CommandResult { stdout }
  })
}

test "a copy is found in every orientation" with scenarios {
  way = each(Orientation.all[1..])
  with_tool(() => {
    write_file("in/a.ppm", canvas.scene(1).file())
    write_file("in/b.ppm", canvas.scene(1).oriented(way).file())
    expect run_command("in").stdout.contains("in/b.ppm  ({way.label}, 0 bits apart)")
  })
}

test "blank pictures are grouped only when identical" with scenarios {
  with_tool(() => {
    for (name, pixels) in [("a", "xxxy"), ("b", "xxxy"), ("c", "xxyx"), ("d", "xxxx")] {
      write_file("in/{name}.pgm", "P5 2 2 255\n{pixels}")
    }

    stdout = run_command("in").stdout
    expect stdout.contains("in/b.pgm  (nearly blank, identical pixels)")
    expect stdout.contains("Found 1 copy in 1 group, wasting 15 B")
  })
}

test "a name can't forge a line" {
  expect report.shown_name("a\n  remove b") == `"a\n  remove b"`
  expect report.shown_name("été 2009.ppm") == "été 2009.ppm"
}

test "each exit code" with scenarios {
  with_tool(() => {
    write_file("in/a.ppm", canvas.scene(1).file())
    expect run_command("in/notes.txt in/a.ppm in/a.ppm") == CommandResult {
      exit_code: 1,
      stdout: "Compared 1 picture.\nFound no copies.\n",
      stderr: "dupes: skipped in/notes.txt: not a binary PGM or PPM picture\n",
    }

    expect run_command("x")
      == CommandResult { exit_code: 2, stderr: "dupes: \"x\": no such file or folder\n" }
    expect run_command("").exit_code == 2
    expect run_command("--help").stdout.contains("usage")
  })
}

test "a reader that goes away ends the tool with 141" with scenarios {
  with_tool(() => {
    process = start_command("in")
    process.close_output()
    expect process.wait_for_exit(1m) == 141
  })
}
