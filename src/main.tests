// These tests run the real main on a simulated machine. This file has its command line and exit
// codes, and end_to_end/ has the rest, by subject.
import server/scenarios { CommandResult, run_command, start_command, write_file }
import ./canvas

pub fn with_tool(scene: fn()) {
  scenarios.run(main, autostart: false, files: [("in/notes.txt", "hello")], scene)
}

test "each exit code" with scenarios {
  with_tool(() => {
    write_file("in/a.ppm", canvas.scene(1).file())
    expect run_command("in/notes.txt in/a.ppm in/a.ppm") == CommandResult {
      exit_code: 1,
      stdout: "Compared 1 picture.\nFound no copies.\n",
      stderr: "dupes: skipped in/notes.txt: not a binary PGM or PPM picture\n",
    }

    expect run_command("x")
      == CommandResult { exit_code: 2, stderr: "dupes: \"x\": no such file or folder\n" }
    expect run_command("").exit_code == 2
    expect run_command("--help").stdout.contains("usage")
  })
}

test "a reader that goes away ends the tool with 141" with scenarios {
  with_tool(() => {
    process = start_command("in")
    process.close_output()
    expect process.wait_for_exit(1m) == 141
  })
}

test "the help shows each option" with scenarios {
  with_tool(() => {
    expect run_command("--help").stdout
      .contains(each("--move-to ASIDE", "--put-back ASIDE", "--originals FOLDER"))
  })
}
