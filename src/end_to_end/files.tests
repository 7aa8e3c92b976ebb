// Which files the real main reads, passes over or skips.
import server/scenarios { CommandResult, run_command }
import ../main { with_tool }
import ./samples { write_linked_folder }

test "a named link to a file is passed over, and counted once" with scenarios {
  command = each("p/best.pgm p/large.pgm p/small.pgm", "p/best.pgm p p/best.pgm")
  with_tool(() => {
    write_linked_folder()
    stdout = """
      Group 1 wastes 15 B
        keep          4x4      27 B  p/large.pgm
        remove        2x2      15 B  p/small.pgm  (smaller, 0 bits apart)

      Compared 2 pictures, and passed over 1 other file.
      Found 1 copy in 1 group, wasting 15 B (15 bytes).

      """
    expect run_command(command) == CommandResult { stdout }
  })
}

test "a named link is passed over even if nothing else leads to its target" with scenarios {
  with_tool(() => {
    write_linked_folder()
    stdout = "Compared 1 picture, and passed over 1 other file.\nFound no copies.\n"
    expect run_command("p/best.pgm p/large.pgm") == CommandResult { stdout }
  })
}
