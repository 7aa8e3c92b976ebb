// Binary PGM (P5) and PPM (P6): a header in text, and then the pixels, row by row from the top.
must not panic

// Netpbm's own tools keep a width or a height in a C int.
pub type Side = Int where 1 <= it < 1 << 31
pub type Channels = Int where it == 1 or it == 3
pub type MaxValue = Int where 1 <= it <= 65_535

pub data Layout { width: Side, height: Side, channels: Channels, max_value: MaxValue = 255 }
pub data Header { layout: Layout, size: Size }

pub table Problem | message: Str {
  not_netpbm      | "not a binary PGM or PPM picture"
  bad_header      | "its header is damaged"
  cut_short       | "it ends too soon"
  extra_data      | "it has more data after its pixels"
  bad_sample      | "a pixel is brighter than its header allows"
}

pub fn Layout.shorter_side(self) -> Side { min(@width, @height) }

pub fn Layout.row_samples(self) -> Size { @width * @channels }

pub fn Layout.row_bytes(self) -> Size { @row_samples() * sample_bytes(@max_value) }

fn sample_bytes(max_value: MaxValue) -> Int {
  if max_value > 255 { 2 } else { 1 }
}

const spaces = ascii_set_where(c => c is ' ' | '\t'..='\r')
const digits = ascii_set("0123456789")
const line_ends = ascii_set("\r\n")

type Scanner { rest: [u8] }

fn Scanner.peek(self) -> u8 { @rest.first() else fail Problem.cut_short }

// Passes one whitespace character, or a comment with its line ending. Returns false at anything
// else.
fn Scanner.skip_separator(edit self) -> Bool {
  next = @peek()
  if next != '#' and not spaces.has(next) { return false }
  last = if next == '#' { @rest.find_in(line_ends) else fail Problem.cut_short } else { 0 }
  @rest = @rest[last + 1..]
  true
}

// Passes just one separator, since the first pixel may look like another.
fn Scanner.end_field(edit self) {
  if not @skip_separator() { fail Problem.bad_header }
}

fn Scanner.number(edit self) -> Int {
  while @skip_separator() {}
  end = @rest.skip(0, digits)
  number = @rest[..end].to_int() else fail Problem.bad_header
  @rest = @rest[end..]
  @end_field()
  number
}

// Reads the header from a file's first bytes. It fails with `cut_short` if it needs more of them.
pub fn parse_header(start: [u8]) -> Header {
  channels: Channels = match start {
    ['P', '5', ..] => 1
    ['P', '6', ..] => 3
    else => fail Problem.not_netpbm
  }

  var scanner = Scanner { rest: start[2..] }
  scanner.end_field()
  width = Side.of(scanner.number()) else fail Problem.bad_header
  height = Side.of(scanner.number()) else fail Problem.bad_header
  max_value = MaxValue.of(scanner.number()) else fail Problem.bad_header
  Header {
    layout: Layout { width, height, channels, max_value },
    size: start.size - scanner.rest.size,
  }
}

// Fails unless the file holds just this picture. Extra data may be a second picture, which would be
// lost if the file were removed as a copy of the first.
pub fn Header.check_file_size(self, file_size: Int) {
  expected = i128(@layout.row_bytes()) * @layout.height + @size
  if file_size < expected { fail Problem.cut_short }
  if file_size > expected { fail Problem.extra_data }
}

// Samples with one byte each, and 255 as white. Most pictures are stored that way, and aren't
// copied.
pub type EightBits = as_stored([u8]) | rescaled(List<u8>)

pub fn EightBits.new(stored: [u8], max_value: MaxValue) -> EightBits {
  if max_value == 255 { :as_stored(stored) } else { :rescaled(to_eight_bits(stored, max_value)) }
}

pub fn EightBits.samples(self) -> [u8] {
  match self {
    :as_stored(samples) => samples
    :rescaled(samples) => samples
  }
}

// Rescales samples as they're stored to one byte each, with 255 as white.
simd fn to_eight_bits(stored: [u8], max_value: MaxValue) -> List<u8> {
  // Multiplying is much faster than dividing. The extra half keeps each quotient so far from a
  // whole number that rounding can't cross one.
  share = 1.0 / F64(max_value)
  (scale, offset) = (255.0 * share, (F64(max_value / 2) + 0.5) * share)
  var samples = List.filled(stored.size / sample_bytes(max_value), u8(0)), brightest: u16 = 0
  if max_value > 255 {
    for i in 0..samples.size {
      value = (u16(stored[2 * i]) << 8) | u16(stored[2 * i + 1])
      brightest = max(brightest, value)
      samples[i] = u8((F64(value) * scale + offset).to_int_clamped(0, 255))
    }
  } else {
    for i in 0..samples.size {
      brightest = max(brightest, stored[i])
      samples[i] = u8((F64(stored[i]) * scale + offset).to_int_clamped(0, 255))
    }
  }

  if brightest > max_value { fail Problem.bad_sample }
  samples
}
