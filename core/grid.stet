// Chooses the grid, and says where each tile goes.

part proofs/grid

import ./geometry { Coordinate, EvenSide, Rect, Side, even_margin }

// The proportions of a tile, such as 16 by 9.
pub data Shape { width: Side, height: Side }

// The picture that the tiles share, and the shape that they should have.
pub data Stage { width: EvenSide, height: EvenSide, tile_shape: Shape }

pub fn Stage.area(self) -> Rect { Rect { x: 0, y: 0, width: @width, height: @height } }

// The most tiles that fit, each with at least 2 by 2 pixels.
pub fn Stage.capacity(self) -> Size { @max_columns() * @max_rows() }

fn Stage.max_columns(self) -> Coordinate {
  min(@width / 2, @width * @tile_shape.height / (2 * @tile_shape.width))
}

fn Stage.max_rows(self) -> Coordinate {
  min(@height / 2, @height * @tile_shape.width / (2 * @tile_shape.height))
}

// Each side is that of the exact shape, rounded down to an even number. Working one side out from
// the other would round twice, and let rounding choose between grids that are really tied.
fn Stage.tile_width(self, columns: Int, rows: Int) -> Coordinate {
  require columns >= 1, rows >= 1

  min(@width / columns, @height * @tile_shape.width / @tile_shape.height / rows) / 2 * 2
}

fn Stage.tile_height(self, columns: Int, rows: Int) -> Coordinate {
  require columns >= 1, rows >= 1

  min(@height / rows, @width * @tile_shape.height / @tile_shape.width / columns) / 2 * 2
}

// The pixels in each tile, when `count` tiles are put in this many columns.
fn Stage.tile_pixels(self, count: Size, columns: Int) -> Int {
  require count >= 1, columns >= 1

  rows = count.ceil_div(columns)
  @tile_width(columns, rows) * @tile_height(columns, rows)
}

// The column count with the lowest rank is the best.
spec fn Stage.rank(self, count: Size, columns: Int) -> (Int, Int, Int) {
  require count >= 1, columns >= 1

  (-@tile_pixels(count, columns), count.ceil_div(columns), columns)
}

fn Stage.best_columns(self, count: Size) -> Size {
  require count >= 1

  claim 1 <= result <= count
  claim every columns in 1..=count { @rank(count, result) <= @rank(count, columns) }

  var best = 1
  for columns in 1..count + 1 {
    invariant 1 <= best <= min(columns, count)
    invariant every tried in 1..columns { @rank(count, best) <= @rank(count, tried) }

    gain = @tile_pixels(count, columns) - @tile_pixels(count, best)
    if gain > 0 or (gain == 0 and count.ceil_div(columns) < count.ceil_div(best)) { best = columns }
  }

  best
}

pub type Grid {
  pub readonly stage: Stage,
  pub readonly count: Size,
  pub readonly columns: Side,
  pub readonly rows: Side,
  pub readonly tile_width: EvenSide,
  pub readonly tile_height: EvenSide,
}
  claim (@rows - 1) * @columns < @count <= @rows * @columns and @columns <= @count
  claim @columns * @tile_width <= @stage.width and @rows * @tile_height <= @stage.height

// Returns the grid with the largest tiles. A tie goes to the fewest rows, which puts two callers
// side by side, and then to the fewest columns, which leaves the fewest gaps.
pub fn choose(stage: Stage, count: Size) -> Grid {
  require 1 <= count <= stage.capacity()

  claim never panics
  claim result.stage == stage and result.count == count
  claim every columns in 1..=count {
    stage.tile_pixels(count, columns) <= result.tile_width * result.tile_height
  }

  best = stage.best_columns(count)
  proof widest_grid_fits(stage, count)
  rows = count.ceil_div(best)
  prove stage.tile_width(best, rows) > 0 and stage.tile_height(best, rows) > 0
  Grid {
    stage,
    count,
    columns: best,
    rows,
    tile_width: stage.tile_width(best, rows),
    tile_height: stage.tile_height(best, rows),
  }
}

// The part of the picture that one row's tiles cover. The rows are centered, even a short last one.
fn Grid.row_area(self, row: Int) -> Rect {
  require 0 <= row < @rows

  width = min(@columns, @count - row * @columns) * @tile_width
  Rect {
    x: even_margin(@stage.width, width),
    y: even_margin(@stage.height, @rows * @tile_height) + row * @tile_height,
    width,
    height: @tile_height,
  }
}

// Tiles are numbered in reading order.
pub fn Grid.tile(self, index: Int) -> Rect {
  require 0 <= index < @count

  claim result.width == @tile_width and result.height == @tile_height
  claim result.is_even() and @stage.area().contains(result)

  row = @row_area(index / @columns)
  Rect { ..row, x: row.x + index % @columns * @tile_width, width: @tile_width }
}

// Whether a pixel is in one of the tiles.
pub spec fn Grid.covers(self, x: Int, y: Int) -> Bool {
  any index in 0..@count { @tile(index).has(x, y) }
}

// Covers everything that the tiles don't, and nothing twice. Some of the rectangles may be empty.
pub fn Grid.gaps(self) -> List<Rect> {
  claim every gap in result { gap.is_even() and @stage.area().contains(gap) }
  claim every gap in result {
    every index in 0..@count { not gap.overlaps(@tile(index)) }
  }

  claim every y in 0..@stage.height {
    every x in 0..@stage.width {
      @covers(x, y) or any gap in result { gap.has(x, y) }
    }
  }

  whole = @stage.area()
  bottom = @row_area(@rows - 1).bottom()
  var gaps: List<Rect> = [
    Rect { ..whole, height: @row_area(0).y },
    Rect { ..whole, y: bottom, height: whole.height - bottom },
  ]

  for row in 0..@rows {
    invariant every y in 0..@stage.height {
      every x in 0..@stage.width {
        @row_area(0).y + row * @tile_height <= y < bottom
          or @covers(x, y)
          or any gap in gaps { gap.has(x, y) }
      }
    }

    area = @row_area(row)
    prove every y in area.y..area.bottom() {
      every x in area.x..area.right() { @covers(x, y) }
    } by {
      row_is_covered(self, row, x, y)
    }

    gaps.push(Rect { ..area, x: 0, width: area.x })
    gaps.push(Rect { ..area, x: area.right(), width: whole.width - area.right() })
  }

  gaps
}
