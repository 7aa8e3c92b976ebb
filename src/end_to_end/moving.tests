// How the real main sets copies aside and puts them back.
import file_details
import io
import system { FsError }
import server/scenarios { CommandResult, run_command, start_command, write_file }
import ../canvas
import ../disk { snapshot }
import ../main { with_tool }
import ./samples { deep_2x2, shallow_2x2, shallow_4x4, write_link, write_linked_folder }

test "putting back counts the files, and names those that are left" with scenarios {
  with_tool(() => {
    for name in ["aside/in/a.pgm", "aside/in/b\n.pgm", "in/b\n.pgm"] { write_file(name, name) }
    expect run_command("--put-back aside/ in") == CommandResult {
      exit_code: 1,
      stdout: "Put back 1 file.\n",
      stderr: "dupes: left \"aside/in/b\\n.pgm\": {FsError.exists}\n",
    }

    expect run_command("--put-back nowhere in")
      == CommandResult { exit_code: 2, stderr: "dupes: \"nowhere\": no such file or folder\n" }
    expect run_command("--put-back aside in in/notes.txt")
      == CommandResult { exit_code: 2, stderr: "dupes: \"in/notes.txt\": it isn't a folder\n" }
  })
}

test "copies are set aside, and those of one folder are put back" with scenarios {
  with_tool(() => {
    for name in ["p/large.pgm", "p/older/large.pgm"] { write_file(name, shallow_4x4) }
    write_file("p/old/small.pgm", shallow_2x2)
    write_file("p/notes.txt", "notes\n")
    moved = """
      Group 1 wastes 42 B
        keep          4x4      27 B  ./p/large.pgm
        remove        4x4      27 B  ./p/older/large.pgm  (0 bits apart)
        remove        2x2      15 B  ./p/old/small.pgm  (smaller, 0 bits apart)

      Compared 3 pictures, and passed over 1 other file.
      Found 2 copies in 1 group, wasting 42 B (42 bytes).
      Moved 2 copies (42 bytes) to aside.

      """
    expect run_command("--move-to aside ./p") == CommandResult { stdout: moved }
    expect run_command("--put-back aside p/old") == CommandResult { stdout: "Put back 1 file.\n" }
    stdout = """
      Group 1 wastes 42 B
        keep          4x4      27 B  p/large.pgm
        remove        4x4      27 B  aside/p/older/large.pgm  (0 bits apart)
        remove        2x2      15 B  p/old/small.pgm  (smaller, 0 bits apart)

      Compared 3 pictures, and passed over 1 other file.
      Found 2 copies in 1 group, wasting 42 B (42 bytes).

      """
    before = snapshot()
    expect run_command("p aside") == CommandResult { stdout }
    expect snapshot() == before
  })
}

test "an ASIDE inside the folder isn't searched, and nothing is replaced" with scenarios {
  with_tool(() => {
    poster = "P5 8 8 255\n{"0000HHHH".repeat(4)}{"ddddzzzz".repeat(4)}"
    write_file("p/large.pgm", shallow_4x4)
    for name in ["p/a.pgm", "p/b.pgm"] { write_file(name, shallow_2x2) }
    write_file("p/aside/p/a.pgm", poster)
    write_file("p/aside/p/notes.txt", "notes\n")
    before = snapshot()
    stdout = """
      Group 1 wastes 30 B
        keep          4x4      27 B  p/large.pgm
        remove        2x2      15 B  p/a.pgm  (smaller, 0 bits apart)
        remove        2x2      15 B  p/b.pgm  (smaller, 0 bits apart)

      Compared 3 pictures.
      Found 2 copies in 1 group, wasting 30 B (30 bytes).
      Moved 1 copy (15 bytes) to ./p/aside.

      """
    expect run_command("--move-to ./p/aside p")
      == CommandResult { exit_code: 1, stdout, stderr: "dupes: left p/a.pgm: {FsError.exists}\n" }
    expect run_command("--put-back p/aside p") == CommandResult {
      exit_code: 1,
      stdout: "Put back 1 file.\n",
      stderr: "dupes: left p/aside/p/a.pgm: {FsError.exists}\n",
    }

    expect snapshot() == before
  })
}

test "a damaged picture stays, and ASIDE is made even with no copies" with scenarios {
  with_tool(() => {
    write_file("p/master.pgm", deep_2x2)
    write_file("p/large.pgm", shallow_4x4)
    write_file("p/cut.pgm", "P5 2 2 255\n0H")
    before = snapshot()
    expect run_command("--move-to aside p") == CommandResult {
      exit_code: 1,
      stdout: "Compared 2 pictures.\nFound no copies.\nMoved 0 copies (0 bytes) to aside.\n",
      stderr: "dupes: skipped p/cut.pgm: it ends too soon\n",
    }

    expect snapshot() == before
    expect run_command("--put-back aside p") == CommandResult { stdout: "Put back 0 files.\n" }
  })
}

test "a copy's hard links move and come back, and a symbolic link stays" with scenarios {
  with_tool(() => {
    write_file("p/large.pgm", shallow_4x4)
    write_file("p/a/small.pgm", shallow_2x2)
    io.make_folders("p/b")
    file_details.make_hard_link("p/a/small.pgm", "p/b/small.pgm")
    write_link("a/small.pgm", "p/best.pgm")
    before = snapshot()
    stdout = """
      Group 1 wastes 15 B
        keep          4x4      27 B  p/large.pgm
        remove        2x2      15 B  p/a/small.pgm  (smaller, 0 bits apart)

      Compared 2 pictures, and passed over 1 other file.
      Found 1 copy in 1 group, wasting 15 B (15 bytes).
      Moved 1 copy (15 bytes) to aside.

      """
    expect run_command("--move-to aside p") == CommandResult { stdout }
    expect snapshot() == Map.of_pairs(before.map((name, file) => {
      (if name.ends_with("small.pgm") { "aside/{name}" } else { name }, file)
    }))

    expect io.exists("p/a") and io.exists("p/b")
    expect run_command("--put-back aside p p/a") == CommandResult { stdout: "Put back 2 files.\n" }
    expect snapshot() == before
  })
}

test "ASIDE is shown as it was typed, and the bytes with commas" with scenarios {
  with_tool(() => {
    for name in ["p/a.ppm", "p/b.ppm"] { write_file(name, canvas.scene(1).file()) }
    expect run_command("--move-to new/./aside// /here/p").stdout
      .ends_with("\nMoved 1 copy (20,749 bytes) to new/./aside//.\n")
    expect snapshot().has("new/aside/here/p/b.ppm")
    expect run_command("--move-to 'a\tb' p").stdout.ends_with(" to \"a\\tb\".\n")
  })
}

test "a refused command prints, makes and moves nothing" with scenarios {
  option = each("--move-to", "--put-back")
  rest = each(
    "aside p ./aside/p",
    "aside p aside/",
    "in/notes.txt p",
    "in/notes.txt/new p",
    "new p nowhere",
    "new p p/small.pgm",
    "new p/../p",
    "new p /here/in",
    "new",
    if option == "--move-to" { "new --put-back aside p" } else { "aside --move-to new p" },
  )
  with_tool(() => {
    for name in ["p/small.pgm", "p/small-2.pgm"] { write_file(name, shallow_2x2) }
    write_file("aside/p/large.pgm", shallow_4x4)
    before = snapshot()
    refused = run_command("{option} {rest}")
    expect refused.exit_code == 2 and refused.stdout == "" and refused.stderr.starts_with("dupes: ")
    expect snapshot() == before and not io.exists("new")
  })
}

test "a PATH that ends in .. is refused by name" with scenarios {
  with_tool(() => {
    write_file("p/large.pgm", shallow_4x4)
    write_file("p/old/small.pgm", shallow_2x2)
    before = snapshot()
    refused = run_command("--move-to aside p/old/..")
    expect refused.exit_code == 2 and refused.stdout == "" and refused.stderr.contains("p/old/..")
    expect snapshot() == before and not io.exists("aside")
  })
}

test "nothing is moved if nobody got the report" with scenarios {
  with_tool(() => {
    write_linked_folder()
    before = snapshot()
    process = start_command("--move-to aside p")
    process.close_output()
    expect process.wait_for_exit(1m) == 141
    expect snapshot() == before
  })
}
