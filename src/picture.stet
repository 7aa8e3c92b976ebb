// What's remembered of each picture, and the two checks that need no more than that.
//
// A duplicate matches its keeper if the pair passes three checks. The first compares their
// fingerprints, and the second their thumbnails. The third, in closeup.stet, reads their pixels
// again, and can still refuse a pair that has passed both of these.
part proofs/picture

import ./distance
import ./estimate { Basis }
import ./fingerprint { Fingerprint }
import ./likeness
import ./netpbm { Layout, MaxValue }
import ./orientation { Orientation }
import ./outline { Outline }
import ./proportions { Shape }
import ./sharpness { Meter }
import ./shrinking
import ./source { Source }
import ./stamp { Stamp }
import ./thumbnail { Clipped, Lightness, Shrinker, Stored, Thumbnail, cell_count }

// The SHA-256 of a picture's layout and pixels.
pub type Digest = [u8; 32]

pub data Detail {
  thumbnail: Stored,
  outline: Outline,
  print: Fingerprint,
  clipped: Clipped,
  basis: Basis,
}

// Nearly blank pictures all look alike once they're shrunk, whatever small thing each one shows.
pub type Look = blank(Digest) | detailed(Detail)

pub data Picture { layout: Layout, sharpness: Size, look: Look }

// A picture and the file that holds it.
//
// `file_size` is from when the file was listed, and is what the report shows and adds up. The
// stamp's size is from when it was opened, and so fits the pixels that were read. The two only
// differ if the file changed in between.
pub data Photo {
  name: Text,
  source: Source,
  file_size: Int,
  stamp: Stamp,
  picture: Picture,
  is_original: Bool = false,  // it's in a folder that the user gave with --originals
}

pub spec fn is_detailed(photos: [Photo], at: Int) -> Bool {
  0 <= at < photos.size and photos[at].picture.look is :detailed(_)
}

// A picture is nearly blank if all but a few cells fall in one band of this many levels of
// lightness.
const band = 12
const few_cells = cell_count / 32

spec fn fill_one_band(cells: Lightness) -> Bool {
  any darkest in 0..=244 {
    count_between(cells, darkest, darkest + 12) >= 1024 * 31 / 32
  }
}

spec fn count_between(cells: [u16], darkest: Int, end: Int) -> Int {
  cells.count(cell => darkest <= cell / 256 < end)
}

simd fn is_nearly_blank(cells: Lightness) -> Bool {
  claim result == fill_one_band(cells)

  // Most pictures have too many cells on both sides of their mean for a band to leave either out.
  mean = cells.sum(cell => Int(cell)) / cell_count / 256
  (dark, light) = (i32(mean - band / 2), i32(mean + band / 2))
  darker = cells.count(cell => i32(cell / 256) <= dark)
  if darker > few_cells and cells.count(cell => i32(cell / 256) >= light) > few_cells {
    return false
  }

  var counts = [0; 256]
  for done, cell in cells {
    invariant every level in 0..256 {
      counts[level] == count_between(cells[..done], level, level + 1)
    }

    counts[cell / 256] += 1
  }

  for darkest in 0..257 - band {
    proof counts_add_up(cells, counts, darkest, darkest + band)
    if counts[darkest..darkest + band].sum() >= cell_count - few_cells { return true }
  }

  false
}

// Takes in a picture row by row, with a byte for each sample, so that it's never held whole.
pub type Survey { layout: Layout, shrinker: Shrinker, meter: Meter }

pub fn Survey.new(layout: Layout) -> Survey {
  Survey { layout, shrinker: Shrinker(layout), meter: Meter(layout) }
}

pub fn Survey.add_rows(edit self, samples: [u8]) {
  require samples.size % @layout.row_samples() == 0

  for row in samples.chunks(@layout.row_samples()) { @shrinker.add_row(row) }
  @meter.add_rows(samples)
}

pub fn Survey.finish<E>(self, digest: fn() -> Digest fails E) -> Picture {
  describe(@layout, @shrinker.finish(), @meter, digest)
}

// Surveys a picture that's held whole, with a byte for each sample.
pub fn of_samples<E>(layout: Layout, samples: [u8], digest: fn() -> Digest fails E) -> Picture {
  require samples.size == layout.row_samples() * layout.height

  var meter = Meter(layout)
  meter.add_rows(samples)
  describe(layout, shrinking.shrink(layout, samples), meter, digest)
}

// Only calls `digest` for a nearly blank picture, since hashing is slower than all the rest.
fn describe<E>(
  layout: Layout,
  small: Thumbnail,
  meter: Meter,
  digest: fn() -> Digest fails E,
) -> Picture {
  claim if succeeds {
    (result.look is :blank(_)) == fill_one_band(small.lightness())
  }

  cells = small.lightness()
  if is_nearly_blank(cells) {
    return Picture { layout, sharpness: 0, look: :blank(digest()) }
  }

  areas = fingerprint.areas_of(cells)
  detail = Detail {
    thumbnail: Stored(small),
    outline: Outline(areas),
    print: fingerprint.of(areas),
    clipped: small.clipped(),
    basis: Basis(small),
  }

  Picture { layout, sharpness: meter.score(small), look: :detailed(detail) }
}

pub fn Picture.pixel_count(self) -> Int { @layout.width * @layout.height }

// The header alone decides, whatever tones the pixels use.
pub fn Picture.depth(self) -> MaxValue { @layout.max_value }

pub fn Picture.is_as_large_and_deep_as(self, other: Picture) -> Bool {
  claim never panics
  claim terminates
  claim result
    == (@layout.width * @layout.height >= other.layout.width * other.layout.height
      and @layout.max_value >= other.layout.max_value)

  @pixel_count() >= other.pixel_count() and @depth() >= other.depth()
}

pub fn Picture.detail(self) -> read Detail {
  proved require @look is :detailed(_)
  claim never panics

  :detailed(detail) = @look else panic("a nearly blank picture has no detail")
  detail
}

// The bits in which this picture's fingerprint differs from that of `keeper`, turned that way.
pub spec fn Picture.bits_apart(self, keeper: Picture, way: Orientation) -> Int {
  (:detailed(mine), :detailed(theirs)) = (@look, keeper.look) else return 0
  distance.plain_count_turned(mine.print, theirs.print, way)
}

pub fn Picture.distance_from(self, keeper: Picture, way: Orientation) -> Int {
  claim never panics
  claim terminates
  claim result == @bits_apart(keeper, way)

  (:detailed(mine), :detailed(theirs)) = (@look, keeper.look) else return 0
  distance.after_turning(mine.print, theirs.print, way)
}

// The first check.
pub spec fn Picture.is_close_to(self, keeper: Picture, way: Orientation) -> Bool {
  opaque

  @bits_apart(keeper, way) <= 40
}

pub spec fn Picture.passes_first_two_checks(self, keeper: Picture, way: Orientation) -> Bool {
  opaque

  @is_close_to(keeper, way) and @passes_second_check(keeper, way)
}

// Whether this looks like `keeper` turned that way, and perhaps resized or brightened.
pub fn Picture.passes_second_check(self, keeper: Picture, way: Orientation) -> Bool {
  claim never panics
  claim terminates

  // A nearly blank picture passes against just the ones with the same layout and digest.
  claim if @look is :blank(_) or keeper.look is :blank(_) {
    result
      == (@look is :blank(mine)
        and keeper.look is :blank(theirs)
        and mine == theirs
        and @layout == keeper.layout
        and way == :same)
  }

  claim if result and @look is :detailed(mine) and keeper.look is :detailed(theirs) {
    Shape(@layout).matches(Shape(keeper.layout, way))
      and mine.thumbnail.has_color() == theirs.thumbnail.has_color()
      and outline.agree(mine.outline, theirs.outline.oriented(way))
      and likeness.thumbnails_agree(self, keeper, way)
  }

  match (@look, keeper.look) {
    (:blank(mine), :blank(theirs)) => way == :same and @layout == keeper.layout and mine == theirs
    (:detailed(mine), :detailed(theirs)) => {
      Shape(@layout).matches(Shape(keeper.layout, way))
        and mine.thumbnail.has_color() == theirs.thumbnail.has_color()
        and mine.outline.agrees_with(theirs.outline.oriented(way))
        and likeness.thumbnails_agree(self, keeper, way)
    }
    else => false
  }
}
