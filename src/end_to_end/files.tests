// Which files the real main reads, passes over or skips.
import server/scenarios { CommandResult, run_command, write_file }
import ../main { with_tool }
import ./samples { shallow_2x2, shallow_4x4, write_linked_folder }

test "a named link to a file is passed over, and counted once" with scenarios {
  command = each("p/best.pgm p/large.pgm p/small.pgm", "p/best.pgm p p/best.pgm")
  with_tool(() => {
    write_linked_folder()
    stdout = """
      Group 1 wastes 15 B
        keep          4x4      27 B  p/large.pgm
        remove        2x2      15 B  p/small.pgm  (smaller, 0 bits apart)

      Compared 2 pictures, and passed over 1 other file.
      Found 1 copy in 1 group, wasting 15 B (15 bytes).

      """
    expect run_command(command) == CommandResult { stdout }
  })
}

test "a named link is passed over even if nothing else leads to its target" with scenarios {
  with_tool(() => {
    write_linked_folder()
    stdout = "Compared 1 picture, and passed over 1 other file.\nFound no copies.\n"
    expect run_command("p/best.pgm p/large.pgm") == CommandResult { stdout }
  })
}

test "a file that isn't just one whole picture is skipped, and the rest are compared"
    with scenarios {
  with_tool(() => {
    write_file("p/large.pgm", shallow_4x4)
    write_file("p/small.pgm", shallow_2x2)
    write_file("p/two.pgm", "P5 2 2 255\n0HdzP5 2 2 255\n0Hdz")
    write_file("p/text.pgm", "P2 2 2 255\n48 72 100 122\n")
    write_file("p/over.pgm", "P5 2 2 100\n0Hdz")
    stdout = """
      Group 1 wastes 15 B
        keep          4x4      27 B  p/large.pgm
        remove        2x2      15 B  p/small.pgm  (smaller, 0 bits apart)

      Compared 2 pictures.
      Found 1 copy in 1 group, wasting 15 B (15 bytes).

      """
    stderr = """
      dupes: skipped p/over.pgm: a pixel is brighter than its header allows
      dupes: skipped p/text.pgm: not a binary PGM or PPM picture
      dupes: skipped p/two.pgm: it has more data after its pixels

      """
    expect run_command("p") == CommandResult { exit_code: 1, stdout, stderr }
  })
}
