test "a header reads back as it was written" (layout: Layout, pixels: List<u8>) {
  magic = if layout.channels == 1 { "P5" } else { "P6" }
  gap = each(" ", "\r\n\t", "# 12 a comment\n", " #\r#\n ")
  text = "{magic}{gap}{layout.width}{gap}{layout.height}{gap}{layout.max_value}\n"
  expect parse_header(concat([text, pixels])) == Header { layout, size: text.size }
}

test "pixels that look like spaces or a comment aren't part of the header" {
  expect parse_header("P5 3 1 255\n\n #").size == 11
}

test "part of a header asks for more" {
  whole = "P6 # note\n640 480\n255\n"
  expect parse_header(whole[..each(2..whole.size)]) fails :cut_short
}

test "other formats are refused" {
  expect parse_header(each("", "P", "P3 1 1 255\n", "GIF89a")) fails :not_netpbm
}

test "a damaged header is refused" {
  fields = each(
    "1 1 255",
    " 0 1 255",
    " 1 0 255",
    " 1 1 0",
    " 1 1 65536",
    " -1 1 255",
    " 1x1 255",
    " 2147483648 1 255",
    " 99999999999999999999 1 255",
  )
  expect parse_header("P5{fields}\n") fails :bad_header
}

test "a file holds exactly one picture" {
  header = parse_header("P6 2 3 256\n")
  header.check_file_size(11 + 36)
  expect header.check_file_size(11 + 35) fails :cut_short
  expect header.check_file_size(11 + 37) fails :extra_data
  expect parse_header("P6 2147483647 2147483647 65535\n").check_file_size(99) fails :cut_short
}

test "samples of any depth are scaled to bytes" {
  expect to_eight_bits([0, 7, 15], 15) == [0, 119, 255]
  expect to_eight_bits([0, 0, 128, 0, 255, 255], 65_535) == [0, 128, 255]
  expect to_eight_bits([16], 15) fails :bad_sample
}

test "every sample is scaled as a division would" (max_value: MaxValue) {
  values =
    List.filled_by(min(max_value + 1, 2000), i => (max_value - 33 * i).floor_mod(max_value + 1))
  var stored = List<u8>()
  for value in values {
    if max_value > 255 { stored.put_be16(u16(value)) } else { stored.push(u8(value)) }
  }

  expect to_eight_bits(stored, max_value)
    == values.map(value => u8((value * 255 + max_value / 2) / max_value))
}
