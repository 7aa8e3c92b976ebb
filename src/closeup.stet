// The third check, which compares two pictures pixel by pixel, at the duplicate's size.
import ./area { Area, Span }
import ./burnout { Burnout }
import ./exposure { Exposures }
import ./orientation { Orientation }
import ./picture { Picture }
import ./plane { Plane, Range, View }
import ./steps { Difference, Tile, block_cells }

// A large picture is never held whole. It's read in parts, each a row of square tiles. Their widths
// are in blocks, and change no answer.
const tile_blocks = 8
const part_blocks = 16 * tile_blocks

// The corners of the blocks that last set a duplicate apart from others, latest first. They usually
// set it apart from the next look-alike too, which saves reading the rest. They change no answer.
pub type Telltales { corners: List<(Int, Int)> = [] }

const most_telltales = 8

pub fn Telltales.new() -> Telltales { Telltales {} }

fn Telltales.add(edit self, block: Area) {
  corner = (block.across.from, block.down.from)
  @corners.retain(other => other != corner)
  @corners.insert(0, corner)
  @corners.truncate(most_telltales)
}

// `frame` is all of the duplicate once it's been turned back, and `whole` is all of the keeper.
data Pair { frame: Area, whole: Area, way: Orientation, cell_side: Int, exposures: Exposures }

// A cell is at least about two of the keeper's pixels wide, which evens out its grain. So it can be
// one of the duplicate's if the keeper has four times as many. Seven to two will do, since the
// sides of a half-size copy may have been rounded up.
const large_keeper = 7
const small_duplicate = 2

fn cell_side_for(duplicate: Picture, keeper: Picture) -> Int {
  // Multiplying could overflow.
  if keeper.pixel_count() / large_keeper >= duplicate.pixel_count() / small_duplicate {
    1
  } else {
    2
  }
}

fn Pair.new(duplicate: Picture, keeper: Picture, way: Orientation) -> Pair {
  require duplicate.look is :detailed(_), keeper.look is :detailed(_)

  (width, height) = (duplicate.layout.width, duplicate.layout.height)
  Pair {
    frame: if way.swaps_sides { Area(height, width) } else { Area(width, height) },
    whole: Area(keeper.layout.width, keeper.layout.height),
    way,
    cell_side: cell_side_for(duplicate, keeper),
    exposures: Exposures(
      duplicate.detail().thumbnail.unpacked(),
      keeper.detail().thumbnail.unpacked(),
    ),
  }
}

fn Pair.is_resized(self) -> Bool { @frame != @whole }

fn Pair.block_side(self) -> Int { block_cells * @cell_side }

fn Pair.parts(self) -> List<Area> {
  @frame.pieces(part_blocks * @block_side(), tile_blocks * @block_side())
}

// Returns none if the pixel is outside the frame.
fn Pair.block_at(self, x: Int, y: Int) -> Area? {
  if x >= @frame.across.end or y >= @frame.down.end { return none }
  side = @block_side()
  (left, top) = (x - x % side, y - y % side)
  Area {
    across: Span { from: left, end: left + side }.within(@frame.across),
    down: Span { from: top, end: top + side }.within(@frame.down),
  }
}

// Fills out a span to whole blocks, and adds their margin. It may then run past the frame.
fn Pair.around(self, span: Span) -> Span {
  margin = steps.margin * @cell_side
  Span { from: span.from - margin, end: span.end.round_up(@block_side()) + margin }
}

// The pixels that have a say in an area's blocks, including those that are reflected past the end.
fn Pair.sources(self, area: Area) -> Area {
  (across, down) = (@around(area.across), @around(area.down))
  Area { across: unfolded(across, @frame.across), down: unfolded(down, @frame.down) }
}

fn unfolded(span: Span, side: Span) -> Span {
  Span { ..span, from: min(span.from, 2 * side.end - span.end) }.within(side)
}

fn Pair.view<E>(
  self,
  part: Area,
  load_mine: fn(Area) -> Plane fails E,
  load_theirs: fn(Area) -> Plane fails E,
) -> View {
  area = @sources(part)
  View {
    mine: load_mine(area.turned(@frame, @way)).turned_back(area, @way),
    theirs: Range(area, @frame, @whole, load_theirs),
  }
}

// Returns the greatest difference in any block of a part. A stark one becomes a telltale.
fn Pair.difference(self, view: View, part: Area, edit telltales: Telltales) -> Difference {
  side = @block_side()
  var greatest: Difference = :faint
  for area in part.pieces(tile_blocks * side, tile_blocks * side) {
    if steps.are_all_faint(view, @sources(area), @exposures) { continue }
    around = Area { across: @around(area.across), down: @around(area.down) }
    tile = Tile(view.cut_out(around), @exposures, @cell_side, @is_resized())
    for block in area.pieces(side, side) {
      (x, y) = (block.across.from - around.across.from, block.down.from - around.down.from)
      match tile.difference(x / @cell_side, y / @cell_side) {
        :faint => {}
        :excusable => greatest = :excusable
        :stark => {
          telltales.add(block)
          return :stark
        }
      }
    }
  }

  greatest
}

// Whether the pair differs starkly in a block that has set the duplicate apart before.
fn Pair.differs_at_telltale<E>(
  self,
  edit telltales: Telltales,
  load_mine: fn(Area) -> Plane fails E,
  load_theirs: fn(Area) -> Plane fails E,
) -> Bool {
  for (x, y) in copy telltales.corners {
    block = @block_at(x, y) else continue
    view = @view(block, load_mine, load_theirs)
    if @difference(view, block, edit telltales) == :stark { return true }
  }

  false
}

// Whether a block is the same in two pictures of one size, and has detail across and down that any
// blur would have changed.
fn is_untouched(view: View, block: Area) -> Bool {
  for y in block.down.from..block.down.end {
    if view.mine.row(y, block.across) != view.theirs.lowest.row(y, block.across) { return false }
  }

  bends(view.mine, block, bend_reach, 0) and bends(view.mine, block, 0, bend_reach)
}

// A blur leaves a flat area or an even slope as it was, so only a bend shows that there's been
// none. That's a pixel which is `least_bend` levels or more from the mean of the two that are
// `bend_reach` pixels to either side. Rounding a slope to whole levels can't make one.
const bend_reach = 4
const least_bend = 4

// Whether a block has a bend between pixels that are this far across and down from each other.
simd fn bends(plane: Plane, block: Area, across: Int, down: Int) -> Bool {
  size = block.across.size() - 2 * across
  if size <= 0 { return false }
  var doubled: u16 = 0  // Doubling the greatest bend saves halving each sum.
  for y in block.down.from + down..block.down.end - down {
    before = plane.row(y - down, block.across)[..size]
    here = plane.row(y, block.across)[across..][..size]
    after = plane.row(y + down, block.across)[2 * across..][..size]
    for x in 0..size {
      doubled = max(doubled, (i16(before[x]) + i16(after[x]) - 2 * i16(here[x])).abs())
    }
  }

  doubled >= 2 * least_bend
}

// What the parts that have been compared so far show.
type Evidence { greatest: Difference = :faint, has_untouched_block: Bool = false }

fn Evidence.add(edit self, pair: Pair, view: View, part: Area, edit telltales: Telltales) {
  difference = pair.difference(view, part, edit telltales)
  if @greatest == :faint or difference == :stark { @greatest = difference }

  // A stark difference settles it, one untouched block is enough, and resizing leaves none.
  if @greatest == :stark or @has_untouched_block or pair.is_resized() { return }
  side = pair.block_side()
  @has_untouched_block = part.pieces(side, side).any(block => is_untouched(view, block))
}

fn Evidence.sets_them_apart(self) -> Bool {
  match @greatest {
    :faint => false

    // Blur or grain could explain a line of junk, but would have changed the whole picture.
    :excusable => @has_untouched_block
    :stark => true
  }
}

// Whether a duplicate has no stark difference from its keeper, turned that way, and shows little
// that the keeper has burnt out or blacked out. Neither may be nearly blank.
pub fn agree<E>(
  duplicate: Picture,
  keeper: Picture,
  way: Orientation,
  edit telltales: Telltales,
  load_mine: fn(Area) -> Plane fails E,
  load_theirs: fn(Area) -> Plane fails E,
) -> Bool {
  pair = Pair(duplicate, keeper, way)
  if pair.differs_at_telltale(edit telltales, load_mine, load_theirs) { return false }

  // One loop serves both questions, so that each part is only read once.
  var evidence = Evidence {}, burnout = Burnout()
  for part in pair.parts() {
    view = pair.view(part, load_mine, load_theirs)
    evidence.add(pair, view, part, edit telltales)
    if evidence.sets_them_apart() { return false }
    burnout.add(view, part)
  }

  not burnout.is_too_much(duplicate.pixel_count())
}
