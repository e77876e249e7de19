// Says where the tiles go, whoever is in them: in the plain grid, or in a spotlight and its strip.

import ./geometry { Coordinate, EvenSide, Rect }
import ./grid { Grid, Stage }

// With a spotlight, the first of the `count` tiles is the spotlight's, and the rest are the
// strip's.
pub data Arrangement { stage: Stage, count: Size, has_spotlight: Bool }
  where can_arrange(stage, count, has_spotlight)

pub fn can_arrange(stage: Stage, count: Size, has_spotlight: Bool) -> Bool {
  if has_spotlight { 1 <= count <= 1 + strip_capacity(stage) } else { count <= stage.capacity() }
}

// Returns the spotlight's part of the picture, and then the strip's.
fn split(stage: Stage) -> (Rect, Rect) {
  whole = stage.area()
  if has_strip_on_right(stage) {
    x = stage.width - stage.width / 10 * 2
    (Rect { ..whole, width: x }, Rect { ..whole, x, width: stage.width - x })
  } else {
    y = stage.height - stage.height / 10 * 2
    (Rect { ..whole, height: y }, Rect { ..whole, y, height: stage.height - y })
  }
}

fn has_strip_on_right(stage: Stage) -> Bool {
  // These are the picture's and the tile shape's proportions, over a common denominator.
  (picture_ratio, tile_ratio) =
    (stage.width * stage.tile_shape.height, stage.tile_shape.width * stage.height)
  picture_ratio > tile_ratio or (picture_ratio == tile_ratio and stage.width >= stage.height)
}

// A picture of the strip's size. There's none if a fifth is less than 2 pixels.
fn strip_stage(stage: Stage) -> Stage? {
  (_, strip) = split(stage)
  Stage { ..stage, width: try EvenSide.of(strip.width), height: try EvenSide.of(strip.height) }
}

// The most tiles that the strip has room for.
pub fn strip_capacity(stage: Stage) -> Size { strip_stage(stage)?.capacity() else 0 }

// The tiles that are all the same size, if there are any.
fn Arrangement.grid(self) -> Grid? {
  if @count == Int(@has_spotlight) { return none }
  if @has_spotlight {
    grid.choose(try strip_stage(@stage), @count - 1)
  } else {
    grid.choose(@stage, @count)
  }
}

// The spotlight's tile comes first, if there is one, and the others are in reading order.
pub spec fn Arrangement.tile(self, index: Int) -> Rect {
  require 0 <= index < @count

  claim result.is_even() and @stage.area().contains(result)
  claim result.width >= 2 and result.height >= 2

  chosen = @grid() else return @stage.area()
  (spotlight, strip) = split(@stage)
  if not @has_spotlight { return chosen.tile(index) }
  if index == 0 { spotlight } else { chosen.tile(index - 1).moved_into(strip) }
}

// Whether a pixel is in one of the tiles.
pub spec fn Arrangement.covers(self, x: Int, y: Int) -> Bool {
  any index in 0..@count { @tile(index).has(x, y) }
}

pub fn Arrangement.tiles(self) -> List<Rect> {
  claim result.size == @count and every index, tile in result { tile == @tile(index) }

  chosen = @grid() else return if @has_spotlight { [@stage.area()] } else { [] }
  if not @has_spotlight { return List.filled_by(@count, index => chosen.tile(index)) }

  (spotlight, strip) = split(@stage)
  List.filled_by(@count, index => {
    if index == 0 { spotlight } else { chosen.tile(index - 1).moved_into(strip) }
  })
}

// Covers everything that the tiles don't. Some of the rectangles may be empty.
pub fn Arrangement.gaps(self) -> List<Rect> {
  claim every gap in result { gap.is_even() and @stage.area().contains(gap) }
  claim every gap in result {
    every index in 0..@count { not gap.overlaps(@tile(index)) }
  }

  claim every y in 0..@stage.height {
    every x in 0..@stage.width {
      @covers(x, y) or any gap in result { gap.has(x, y) }
    }
  }

  chosen = @grid() else return if @has_spotlight { [] } else { [@stage.area()] }
  if not @has_spotlight { return chosen.gaps() }

  (_, strip) = split(@stage)
  inner = chosen.gaps()
  gaps = inner.map(gap => gap.moved_into(strip))
  prove every y in strip.y..strip.bottom() {
    every x in strip.x..strip.right() {
      @covers(x, y) or any gap in gaps { gap.has(x, y) }
    }
  } by {
    (across, down) = (x - strip.x, y - strip.y)
    if inner.find_where(gap => gap.has(across, down)) is some(at) {
      // A pixel in one of the grid's gaps moves along with it, and so does one in a tile.
      prove gaps[at].has(x, y)
    } else {
      prove chosen.covers(across, down)
      prove every index in 0..chosen.count {
        if chosen.tile(index).has(across, down) { @tile(index + 1).has(x, y) }
      }
    }
  }

  prove @tile(0) == split(@stage).0
  gaps
}

pub proof fn tiles_never_overlap(arrangement: Arrangement, first: Int, second: Int) {
  require 0 <= first < second < arrangement.count

  claim not arrangement.tile(first).overlaps(arrangement.tile(second))
  claim arrangement.tile(first).y <= arrangement.tile(second).y

  skipped = Int(arrangement.has_spotlight)
  if arrangement.grid() is some(chosen) and first >= skipped {
    grid.tiles_never_overlap(chosen, first - skipped, second - skipped)
  }
}

// This says where the spotlight and its strip go without using the code's arithmetic. The strip has
// the room and the tiles of a picture of its size, and the spotlight has all the rest.
pub proof fn strip_takes_a_fifth(arrangement: Arrangement, fifth: Coordinate) {
  spec (stage, count) = (arrangement.stage, arrangement.count)
  spec (width, height) = (stage.width, stage.height)
  spec spare = width * stage.tile_shape.height - height * stage.tile_shape.width
  spec is_at_bottom = spare < 0 or (spare == 0 and height > width)
  spec side = if is_at_bottom { height } else { width }

  require arrangement.has_spotlight, fifth % 2 == 0, 5 * fifth <= side < 5 * (fifth + 2)

  spec x = if is_at_bottom { 0 } else { width - fifth }
  spec y = if is_at_bottom { height - fifth } else { 0 }
  spec rest = if is_at_bottom { (width, y) } else { (x, height) }
  claim arrangement.tile(0).x == 0 and arrangement.tile(0).y == 0
  claim arrangement.tile(0).size() == if count == 1 { (width, height) } else { rest }
  claim if fifth == 0 {
    strip_capacity(stage) == 0
  } else {
    strip = Stage { ..stage, width: width - x, height: height - y }
    strip_capacity(stage) == strip.capacity() and every index in 1..count {
      inner = grid.choose(strip, count - 1).tile(index - 1)
      arrangement.tile(index) == Rect { ..inner, x: x + inner.x, y: y + inner.y }
    }
  }
}

// The spotlight is at least as wide and as high as the tiles of any plain grid with as many or
// more.
pub proof fn spotlight_is_no_smaller(arrangement: Arrangement, plain_count: Size) {
  require arrangement.count <= plain_count <= arrangement.stage.capacity()

  claim if arrangement.has_spotlight {
    (plain, spotlight) = (grid.choose(arrangement.stage, plain_count), arrangement.tile(0))
    plain.tile_width <= spotlight.width and plain.tile_height <= spotlight.height
  }

  if arrangement.count >= 2 { grid.sharing_halves_a_side(arrangement.stage, plain_count) }
}
