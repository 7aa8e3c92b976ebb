import ./canvas

type FileSize = Int where 0 <= it < 80

// Each photo is one of three blank pictures, so it's a copy of the first one like it.
test "each copy is listed under its keeper, and the totals add up" (files: [(u8, FileSize); 12]) {
  kinds = files.map(file => file.0 % 3)
  photos = List.filled_by(12, at => {
    picture = canvas.draw(1, 1, 1, (_, _, _) => kinds[at]).picture()
    canvas.photo("{at}", files[at].1, picture)
  })

  lines = render(photos, groups.by_thumbnails(photos), 0).lines().map(line => "{line}")
  var keeper = -1, listed = List<Int>(), stated = List<Int>(), added = List<Int>()
  for line in lines {
    match line.words().list() {
      ["Group", _, "wastes", bytes, "B"] => {
        stated.push(bytes.to_int() else -1)
        added.push(0)
      }
      ["keep", _, _, "B", name] => keeper = name.to_int() else -1
      ["remove", _, bytes, "B", name, ..] => {
        at = name.to_int() else -1
        expect kinds.find(kinds[at]) == keeper and bytes == "{files[at].1}"
        listed.push(at)
        added[added.size - 1] += files[at].1
      }
      else => {}
    }
  }

  copies = List.filled_by(12, at => at).filter(at => kinds.find(kinds[at]) != at)
  total = copies.sum(at => Int(files[at].1))
  expect listed.sorted() == copies
  expect stated == added and stated.reversed().is_sorted()
  expect lines[lines.size - 1].ends_with("wasting {total} B ({total} bytes).")
}

test "a name can't forge a line" {
  expect shown_name("a\n  remove b") == `"a\n  remove b"`
  expect shown_name("été 2009.ppm") == "été 2009.ppm"
}
