import system { FakeDisk }
import ./canvas

with Fs, Disk, FileInfo, FileControl = FakeDisk.new()

fn loaded(bytes: [u8]) -> Picture {
  io.save("picture", bytes)
  var buffer = List<u8>()
  read_picture(io.open("picture"), edit buffer)
}

test "a file of several bands gives the same picture as its pixels do" {
  drawn = canvas.scene(1).resized(401, 300)
  expect loaded(drawn.file()) == drawn.picture()
}

test "a comment can be any length" {
  comment = "x".repeat(each(242, 243, 244, 245, 5000, band_bytes))
  expect loaded("P5 #{comment}\n2 1 255\n0z") == loaded("P5 2 1 255\n0z")
}

test "a 16-bit picture looks like its 8-bit version" {
  drawn = canvas.scene(1)
  deep =
    concat(["P6 96 72 65535\n", List.filled_by(2 * drawn.samples.size, i => drawn.samples[i / 2])])
  expect loaded(deep).look == drawn.picture().look
}

test "blank pictures that differ in the lowest bit of one sample don't match" (at: u8) {
  var pixels = List.filled(512, u8(200))
  blank = loaded(concat(["P5 16 16 65535\n", pixels]))
  expect loaded(concat(["P5 # again\n16 16 65535\n", pixels])).passes_second_check(blank, :same)
  expect not loaded(concat(["P5 32 8 65535\n", pixels])).passes_second_check(blank, :same)
  pixels[2 * Int(at) + 1] = 201
  expect not loaded(concat(["P5 16 16 65535\n", pixels])).passes_second_check(blank, :same)
}

test "a damaged file is read or refused, and never panics" (position: u8, new_byte: u8?) {
  var bytes = concat(["P6 #c\n2 2 200\n", "0123456789yz"])
  at = position % bytes.size
  if new_byte is some(byte) { bytes[at] = byte } else { bytes.truncate(at) }
  _ = loaded(bytes) catch Problem(_) { return }
  expect new_byte is not none
}

test "a blank picture has one digest, whether it's read whole or in bands" {
  expect loaded("P5 #{"x".repeat(band_bytes)}\n2 1 255\nzz") == loaded("P5 2 1 255\nzz")
}
