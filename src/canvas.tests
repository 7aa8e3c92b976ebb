// Whole pictures in memory, for other modules' tests to draw and edit.
import random
import sha256
import system { FileTime }
import ./area { Area, Span }
import ./likeness { Study }
import ./netpbm { Channels, Layout }
import ./orientation { Orientation }
import ./picture { Photo, Picture }
import ./plane { Plane }
import ./stamp { Stamp }
import ./thumbnail { Shrinker, Thumbnail }

pub data Canvas { layout: Layout, samples: List<u8> }

// `paint` is given x, y and the color's number. What it returns is clipped, as a camera would.
pub fn draw(
  width: Int,
  height: Int,
  channels: Channels,
  paint: fn(Int, Int, Int) -> Int,
) -> Canvas {
  var samples = List<u8>()
  for y in 0..height {
    for x in 0..width {
      for color in 0..channels { samples.push(u8(paint(x, y, color).clamp(0, 255))) }
    }
  }

  Canvas { layout: Layout { width, height, channels }, samples }
}

pub fn noise(seed: u16, width: Int, height: Int, channels: Channels) -> Canvas {
  var rng = random.new(seed)
  draw(width, height, channels, (_, _, _) => rng.below(256))
}

pub fn Canvas.at(self, x: Int, y: Int, color: Int) -> Int {
  @samples[(y * @layout.width + x) * @layout.channels + color % @layout.channels]
}

pub fn Canvas.oriented(self, way: Orientation) -> Canvas {
  Layout { width, height, channels, .. } = @layout
  (new_width, new_height) = if way.swaps_sides { (height, width) } else { (width, height) }
  draw(new_width, new_height, channels, (new_x, new_y, color) => {
    (x, y) = if way.swaps_sides { (new_y, new_x) } else { (new_x, new_y) }
    @at(
      if way.flips_x { width - 1 - x } else { x },
      if way.flips_y { height - 1 - y } else { y },
      color,
    )
  })
}

pub fn Canvas.thumbnail(self) -> Thumbnail {
  var shrinker = Shrinker(@layout)
  for row in @samples.chunks(@layout.row_samples()) { shrinker.add_row(row) }
  shrinker.finish()
}

// Any part of a picture that isn't empty.
pub fn Canvas.any_area(self, edit rng: random.Rng) -> Area {
  (left, top) = (rng.below(@layout.width), rng.below(@layout.height))
  Area {
    across: Span { from: left, end: left + 1 + rng.below(@layout.width - left) },
    down: Span { from: top, end: top + 1 + rng.below(@layout.height - top) },
  }
}

// Soft colored hills with a fine grain, which stand in for a photo. Levels are from 20 to 200.
pub fn scene(seed: u16) -> Canvas {
  hills = noise(seed, 9, 7, 3)
  var rng = random.new(seed)
  draw(96, 72, 3, (x, y, color) => {
    (column, row, across, down) = (x / 12, y / 12, x % 12, y % 12)
    top = hills.at(column, row, color) * (12 - across) + hills.at(column + 1, row, color) * across
    bottom = hills.at(column, row + 1, color) * (12 - across)
      + hills.at(column + 1, row + 1, color) * across
    20 + (top * (12 - down) + bottom * down) / 230 + rng.below(21)
  })
}

// Picks the nearest pixel, which is the roughest way to resize.
pub fn Canvas.resized(self, width: Int, height: Int) -> Canvas {
  draw(width, height, @layout.channels, (x, y, color) => {
    @at(x * @layout.width / width, y * @layout.height / height, color)
  })
}

// Averages each square of four pixels.
pub fn Canvas.halved(self) -> Canvas {
  draw(@layout.width / 2, @layout.height / 2, @layout.channels, (x, y, color) => {
    ([0, 1, 2, 3].sum(n => @at(2 * x + n % 2, 2 * y + n / 2, color)) + 2) / 4
  })
}

pub fn Canvas.repainted(self, paint: fn(Int, Int, Int) -> Int) -> Canvas {
  draw(@layout.width, @layout.height, @layout.channels, paint)
}

pub fn Canvas.with_box(self, left: Int, top: Int, width: Int, height: Int, level: Int) -> Canvas {
  @with_toned_box(left, top, width, height, _ => level)
}

pub fn Canvas.with_toned_box(
  self,
  left: Int,
  top: Int,
  width: Int,
  height: Int,
  change: fn(Int) -> Int,
) -> Canvas {
  @repainted((x, y, color) => {
    level = @at(x, y, color)
    if left <= x < left + width and top <= y < top + height { change(level) } else { level }
  })
}

pub fn Canvas.toned(self, change: fn(Int) -> Int) -> Canvas {
  @repainted((x, y, color) => change(@at(x, y, color)))
}

// Blurs it across only.
pub fn Canvas.blurred(self) -> Canvas {
  @repainted((x, y, color) => {
    (@at(x, y, color) + @at(max(x - 1, 0), y, color) + @at(min(x + 1, @layout.width - 1), y, color))
      / 3
  })
}

// Blurs it across and down, this many times.
pub fn Canvas.softened(self, times: Int) -> Canvas {
  var drawn = self
  for _ in 0..times {
    drawn = drawn.blurred().oriented(:mirrored_left).blurred().oriented(:mirrored_left)
  }

  drawn
}

pub fn Canvas.picture(self) -> Picture {
  picture.of_samples(@layout, @samples, () => sha256.sha256(@samples))
}

pub fn Canvas.whole(self) -> Area { Area(@layout.width, @layout.height) }

pub fn Canvas.plane(self, area: Area) -> Plane {
  var plane = Plane.filled(area, 0)
  for y in area.down.from..area.down.end {
    row = @samples.chunk(y, @layout.row_samples())
    (from, end) = (area.across.from * @layout.channels, area.across.end * @layout.channels)
    plane.set_row(y, row[from..end], @layout.channels)
  }

  plane
}

pub fn Canvas.file(self) -> List<u8> {
  magic = if @layout.channels == 1 { "P5" } else { "P6" }
  concat(["{magic}\n{@layout.width} {@layout.height}\n255\n", @samples])
}

// Soft hills under a smooth sky, so that any two are laid out alike.
pub fn landscape(seed: u16) -> Canvas {
  (hills, sky) = (noise(seed, 8, 6, 3), noise(seed, 1, 1, 3))
  draw(48, 36, 3, (x, y, color) => {
    if y < 18 { 150 + sky.at(0, 0, color) / 4 + y } else { 30 + hills.at(x / 6, y / 6, color) / 8 }
  })
}

// A random edit. Some leave a copy and some don't, and many come close to a limit.
pub fn Canvas.edited(self, edit rng: random.Rng) -> Canvas {
  Layout { width, height, .. } = @layout
  (left, top, amount) = (rng.below(width), rng.below(height), rng.below(161) - 80)
  match rng.below(8) {
    0 => @oriented(Orientation.all[rng.below(8)])
    1 => @resized(width * 3 / 4 + rng.below(3), height * 3 / 4 + 1)
    2 => @toned(level => level + amount)
    3 => @toned(level => level * (100 + amount) / 100)
    4 => @toned(level => level + rng.below(2 + amount.abs() / 4))
    5 => draw(width, height, 1, (x, y, _) => @at(x, y, 1))
    else => @with_toned_box(left, top, 3, 3, level => level + amount)
  }
}

// Look-alikes and a blank picture, and then edits of those and of each other.
pub fn album(seed: u16, size: Int) -> List<Canvas> {
  var rng = random.new(seed)
  var drawn: List<Canvas> = [landscape(seed), landscape(seed ^ 1), draw(8, 6, 1, (_, _, _) => 9)]
  while drawn.size < size { drawn.push(drawn[rng.below(drawn.size)].edited(edit rng)) }
  drawn
}

pub fn Canvas.study(self) -> Study { Study(@picture(), :same) }

// A photo that no file holds.
pub fn photo(name: Str, file_size: Int, picture: Picture) -> Photo {
  time = FileTime.from_seconds(0)
  stamp = Stamp { id: (0, 0), size: 0, modified: time, changed: time }
  Photo { name, source: :named("nowhere"), file_size, stamp, picture }
}
