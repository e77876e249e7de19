// Chooses the grid, and says where each tile goes.

import ./geometry { Coordinate, EvenSide, Rect, Side, even_margin }

// The proportions of a tile, such as 16 by 9.
pub data Shape { width: Side, height: Side }

// The picture that the tiles share, and the shape that they should have.
pub data Stage { width: EvenSide, height: EvenSide, tile_shape: Shape }

pub fn Stage.area(self) -> Rect { Rect { x: 0, y: 0, width: @width, height: @height } }

// The most tiles that fit, each with at least 2 by 2 pixels.
pub fn Stage.capacity(self) -> Size { @max_columns() * @max_rows() }

fn Stage.max_columns(self) -> Coordinate {
  min(@width / 2, @width * @tile_shape.height / (2 * @tile_shape.width))
}

fn Stage.max_rows(self) -> Coordinate {
  min(@height / 2, @height * @tile_shape.width / (2 * @tile_shape.height))
}

// Each side is that of the exact shape, rounded down to an even number. Working one side out from
// the other would round twice, and let rounding choose between grids that are really tied.
fn Stage.tile_width(self, columns: Int, rows: Int) -> Coordinate {
  require columns >= 1, rows >= 1

  min(@width / columns, @height * @tile_shape.width / @tile_shape.height / rows) / 2 * 2
}

fn Stage.tile_height(self, columns: Int, rows: Int) -> Coordinate {
  require columns >= 1, rows >= 1

  min(@height / rows, @width * @tile_shape.height / @tile_shape.width / columns) / 2 * 2
}

// The pixels in each tile, when `count` tiles are put in this many columns.
fn Stage.tile_pixels(self, count: Size, columns: Int) -> Int {
  require count >= 1, columns >= 1

  rows = count.ceil_div(columns)
  @tile_width(columns, rows) * @tile_height(columns, rows)
}

// The column count with the lowest rank is the best.
spec fn Stage.rank(self, count: Size, columns: Int) -> (Int, Int, Int) {
  require count >= 1, columns >= 1

  (-@tile_pixels(count, columns), count.ceil_div(columns), columns)
}

fn Stage.best_columns(self, count: Size) -> Size {
  require count >= 1

  claim 1 <= result <= count
  claim every columns in 1..=count { @rank(count, result) <= @rank(count, columns) }

  var best = 1
  for columns in 1..count + 1 {
    invariant 1 <= best <= min(columns, count)
    invariant every tried in 1..columns { @rank(count, best) <= @rank(count, tried) }

    gain = @tile_pixels(count, columns) - @tile_pixels(count, best)
    if gain > 0 or (gain == 0 and count.ceil_div(columns) < count.ceil_div(best)) { best = columns }
  }

  best
}

pub type Grid {
  pub readonly stage: Stage,
  pub readonly count: Size,
  pub readonly columns: Side,
  pub readonly rows: Side,
  pub readonly tile_width: EvenSide,
  pub readonly tile_height: EvenSide,
}
  claim (@rows - 1) * @columns < @count <= @rows * @columns and @columns <= @count
  claim @columns * @tile_width <= @stage.width and @rows * @tile_height <= @stage.height

// Returns the grid with the largest tiles. A tie goes to the fewest rows, which puts two callers
// side by side, and then to the fewest columns, which leaves the fewest gaps.
pub fn choose(stage: Stage, count: Size) -> Grid {
  require 1 <= count <= stage.capacity()

  claim never panics
  claim result.stage == stage and result.count == count
  claim every columns in 1..=count {
    stage.tile_pixels(count, columns) <= result.tile_width * result.tile_height
  }

  best = stage.best_columns(count)
  proof widest_grid_fits(stage, count)
  rows = count.ceil_div(best)
  prove stage.tile_width(best, rows) > 0 and stage.tile_height(best, rows) > 0
  Grid {
    stage,
    count,
    columns: best,
    rows,
    tile_width: stage.tile_width(best, rows),
    tile_height: stage.tile_height(best, rows),
  }
}

// This and the next are lemmas, since as claims of `choose` they'd slow every proof that uses it.
pub proof fn ties_go_to_fewest_rows(stage: Stage, count: Size, columns: Int) {
  require 1 <= columns <= count <= stage.capacity()

  spec chosen = choose(stage, count)
  claim if stage.tile_pixels(count, columns) == chosen.tile_width * chosen.tile_height {
    (chosen.rows, chosen.columns) <= (count.ceil_div(columns), columns)
  }
}

// Only rounding to even numbers keeps a tile from having exactly the stage's shape.
pub proof fn tiles_have_shape(stage: Stage, count: Size) {
  require 1 <= count <= stage.capacity()

  spec chosen = choose(stage, count)
  spec (width, height) = (chosen.tile_width, chosen.tile_height)
  spec (across, down) = (stage.tile_shape.width, stage.tile_shape.height)
  claim width * down < (height + 2) * across and height * across < (width + 2) * down

  (columns, rows) = (chosen.columns, chosen.rows)
  other_side_fits(width, columns, stage.width, rows, stage.height, across, down)
  other_side_fits(height, rows, stage.height, columns, stage.width, down, across)
  division_undoes(height + 2, across, width * down)
  division_undoes(width + 2, down, height * across)
}

// Once there are two tiles, none takes more than half of a side that the shape leaves room on.
pub proof fn sharing_halves_a_side(stage: Stage, count: Size) {
  require 2 <= count <= stage.capacity()

  spec chosen = choose(stage, count)
  spec (across, down) = (stage.tile_shape.width, stage.tile_shape.height)
  claim if stage.width * down >= stage.height * across { 2 * chosen.tile_width <= stage.width }
  claim if stage.width * down <= stage.height * across { 2 * chosen.tile_height <= stage.height }

  prove chosen.columns >= 2 or chosen.rows >= 2
}

// If one side of a tile fits both ways, so does the other side that the shape gives it.
proof fn other_side_fits(
  side: Coordinate,
  repeats: Int,
  room: Side,
  other_repeats: Int,
  other_room: Side,
  share: Side,
  other_share: Side,
) {
  require repeats >= 1, other_repeats >= 1
  require side <= room / repeats, side <= other_room * share / other_share / other_repeats

  spec other_side = side * other_share / share
  claim other_side <= other_room / other_repeats
  claim other_side <= room * other_share / share / repeats

  // An importer has no saved proofs, so each division and product has a step of its own.
  division_undoes(side, repeats, room)
  division_undoes(side, other_repeats, other_room * share / other_share)
  division_undoes(side * other_repeats, other_share, other_room * share)
  division_undoes(other_side, share, side * other_share)
  order_scales(other_side * share, side * other_share, other_repeats)
  division_undoes(other_side * other_repeats, share, other_room * share)
  division_undoes(other_side, other_repeats, other_room)

  order_scales(other_side * share, side * other_share, repeats)
  order_scales(side * repeats, room, other_share)
  division_undoes(other_side * repeats, share, room * other_share)
  division_undoes(other_side, repeats, room * other_share / share)
}

proof fn division_undoes(part: Int, times: Int, total: Int) {
  require times >= 1, total >= 0

  claim (part <= total / times) == (part * times <= total)
}

proof fn order_scales(smaller: Int, larger: Int, times: Int) {
  require smaller <= larger, times >= 0

  claim smaller * times <= larger * times
}

proof fn widest_grid_fits(stage: Stage, count: Size) {
  require 1 <= count <= stage.capacity()

  claim stage.max_columns() >= 1 and stage.tile_pixels(count, min(count, stage.max_columns())) > 0

  columns = min(count, stage.max_columns())
  rows = count.ceil_div(columns)
  prove rows <= stage.max_rows()

  // An importer proves this again without the saved proofs, so each division has a step of its own.
  (across, down) = (stage.tile_shape.width, stage.tile_shape.height)
  halves_fit(stage.width, 1, 1, columns)
  halves_fit(stage.height, 1, 1, rows)
  halves_fit(stage.width, down, across, columns)
  halves_fit(stage.height, across, down, rows)
  prove stage.tile_width(columns, rows) >= 2
  prove stage.tile_height(columns, rows) >= 2
}

proof fn halves_fit(room: Side, share: Side, other_share: Side, repeats: Int) {
  require 1 <= repeats <= room * share / (2 * other_share)

  claim room * share / other_share / repeats >= 2

  prove 2 * repeats * other_share <= room * share
  prove 2 * repeats <= room * share / other_share
}

// The part of the picture that one row's tiles cover. The rows are centered, even a short last one.
fn Grid.row_area(self, row: Int) -> Rect {
  require 0 <= row < @rows

  width = min(@columns, @count - row * @columns) * @tile_width
  Rect {
    x: even_margin(@stage.width, width),
    y: even_margin(@stage.height, @rows * @tile_height) + row * @tile_height,
    width,
    height: @tile_height,
  }
}

// Tiles are numbered in reading order.
pub fn Grid.tile(self, index: Int) -> Rect {
  require 0 <= index < @count

  claim result.width == @tile_width and result.height == @tile_height
  claim result.is_even() and @stage.area().contains(result)

  row = @row_area(index / @columns)
  Rect { ..row, x: row.x + index % @columns * @tile_width, width: @tile_width }
}

// Whether a pixel is in one of the tiles.
pub spec fn Grid.covers(self, x: Int, y: Int) -> Bool {
  any index in 0..@count { @tile(index).has(x, y) }
}

// Covers everything that the tiles don't, and nothing twice. Some of the rectangles may be empty.
pub fn Grid.gaps(self) -> List<Rect> {
  claim every gap in result { gap.is_even() and @stage.area().contains(gap) }
  claim every gap in result {
    every index in 0..@count { not gap.overlaps(@tile(index)) }
  }

  claim every y in 0..@stage.height {
    every x in 0..@stage.width {
      @covers(x, y) or any gap in result { gap.has(x, y) }
    }
  }

  whole = @stage.area()
  bottom = @row_area(@rows - 1).bottom()
  var gaps: List<Rect> = [
    Rect { ..whole, height: @row_area(0).y },
    Rect { ..whole, y: bottom, height: whole.height - bottom },
  ]

  for row in 0..@rows {
    invariant every y in 0..@stage.height {
      every x in 0..@stage.width {
        @row_area(0).y + row * @tile_height <= y < bottom
          or @covers(x, y)
          or any gap in gaps { gap.has(x, y) }
      }
    }

    area = @row_area(row)
    prove every y in area.y..area.bottom() {
      every x in area.x..area.right() { @covers(x, y) }
    } by {
      row_is_covered(self, row, x, y)
    }

    gaps.push(Rect { ..area, x: 0, width: area.x })
    gaps.push(Rect { ..area, x: area.right(), width: whole.width - area.right() })
  }

  gaps
}

proof fn row_is_covered(grid: Grid, row: Int, x: Int, y: Int) {
  require 0 <= row < grid.rows, grid.row_area(row).has(x, y)

  claim grid.covers(x, y)

  column = (x - grid.row_area(row).x) / grid.tile_width
  index = row * grid.columns + column
  prove index / grid.columns == row and index % grid.columns == column
}

pub proof fn tiles_never_overlap(grid: Grid, first: Int, second: Int) {
  require 0 <= first < second < grid.count

  claim not grid.tile(first).overlaps(grid.tile(second))
  claim grid.tile(first).y <= grid.tile(second).y
}

// Each tile is right after the one before it, or else starts the next row.
pub proof fn tiles_are_in_reading_order(grid: Grid, index: Int) {
  require 1 <= index < grid.count

  spec (last, next) = (grid.tile(index - 1), grid.tile(index))
  claim if index % grid.columns == 0 {
    next.y == last.bottom()
  } else {
    next.y == last.y and next.x == last.right()
  }
}

// The margins above and below the grid are as equal as even numbers can be, and so are those beside
// each row.
pub proof fn tiles_are_centered(grid: Grid, row: Int) {
  require 0 <= row < grid.rows

  spec first = grid.tile(row * grid.columns)
  spec last = grid.tile(min((row + 1) * grid.columns, grid.count) - 1)
  claim (grid.stage.width - last.right() - first.x).abs() <= 2
  claim (grid.stage.height - grid.tile(grid.count - 1).bottom() - grid.tile(0).y).abs() <= 2
}

// A stage is only full if no grid has room for more, even with tiles of 2 by 2 pixels. Those stand
// for an exact shape whose shorter side is 2.
pub proof fn no_grid_holds_more(stage: Stage, columns: Side, rows: Side) {
  spec shorter = min(stage.tile_shape.width, stage.tile_shape.height)

  require columns * 2 * stage.tile_shape.width <= stage.width * shorter
  require rows * 2 * stage.tile_shape.height <= stage.height * shorter

  claim columns * rows <= stage.capacity()
}

// This says what "largest" means without using the code's arithmetic. Take any even tile of exactly
// the stage's shape, in any columns and rows that fit and hold everyone: the chosen one is as
// large.
pub proof fn no_larger_tile_fits(
  stage: Stage,
  count: Size,
  columns: Side,
  rows: Side,
  width: EvenSide,
  height: EvenSide,
) {
  require 1 <= count <= stage.capacity(), count <= columns * rows
  require columns * width <= stage.width, rows * height <= stage.height
  require width * stage.tile_shape.height == height * stage.tile_shape.width

  claim width * height <= choose(stage, count).tile_width * choose(stage, count).tile_height

  used_columns = min(columns, count)
  used_rows = count.ceil_div(used_columns)
  prove used_rows <= rows
  side_fits(
    width, used_columns, stage.width, height, used_rows, stage.height, stage.tile_shape.width,
    stage.tile_shape.height,
  )
  side_fits(
    height, used_rows, stage.height, width, used_columns, stage.width, stage.tile_shape.height,
    stage.tile_shape.width,
  )
  prove width <= stage.tile_width(used_columns, used_rows)
  prove height <= stage.tile_height(used_columns, used_rows)
  order_scales(width, stage.tile_width(used_columns, used_rows), height)
  order_scales(
    height,
    stage.tile_height(used_columns, used_rows),
    stage.tile_width(used_columns, used_rows),
  )
  prove width * height <= stage.tile_pixels(count, used_columns)
}

// If tiles of the right shape fit both ways, neither way limits a side to less than it is.
proof fn side_fits(
  side: Side,
  repeats: Side,
  room: Side,
  other_side: Side,
  other_repeats: Side,
  other_room: Side,
  share: Side,
  other_share: Side,
) {
  require repeats * side <= room, other_repeats * other_side <= other_room
  require side * other_share == other_side * share

  claim side <= room / repeats and side <= other_room * share / other_share / other_repeats

  prove side * other_share * other_repeats <= other_room * share
}
