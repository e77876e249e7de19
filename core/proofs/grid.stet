// Why the chosen grid is the best, and its tiles are where they should be. The `pub` lemmas are the
// rules on the grid, and the rest are steps toward those and the claims in grid.stet.

part of grid

// This and the next are lemmas, since as claims of `choose` they'd slow every proof that uses it.
pub proof fn ties_go_to_fewest_rows(stage: Stage, count: Size, columns: Int) {
  require 1 <= columns <= count <= stage.capacity()

  spec chosen = choose(stage, count)
  claim if stage.tile_pixels(count, columns) == chosen.tile_width * chosen.tile_height {
    (chosen.rows, chosen.columns) <= (count.ceil_div(columns), columns)
  }
}

// Only rounding to even numbers keeps a tile from having exactly the stage's shape.
pub proof fn tiles_have_shape(stage: Stage, count: Size) {
  require 1 <= count <= stage.capacity()

  spec chosen = choose(stage, count)
  spec (width, height) = (chosen.tile_width, chosen.tile_height)
  spec (across, down) = (stage.tile_shape.width, stage.tile_shape.height)
  claim width * down < (height + 2) * across and height * across < (width + 2) * down

  (columns, rows) = (chosen.columns, chosen.rows)
  other_side_fits(width, columns, stage.width, rows, stage.height, across, down)
  other_side_fits(height, rows, stage.height, columns, stage.width, down, across)
  division_undoes(height + 2, across, width * down)
  division_undoes(width + 2, down, height * across)
}

// Once there are two tiles, none takes more than half of a side that the shape leaves room on.
pub proof fn sharing_halves_a_side(stage: Stage, count: Size) {
  require 2 <= count <= stage.capacity()

  spec chosen = choose(stage, count)
  spec (across, down) = (stage.tile_shape.width, stage.tile_shape.height)
  claim if stage.width * down >= stage.height * across { 2 * chosen.tile_width <= stage.width }
  claim if stage.width * down <= stage.height * across { 2 * chosen.tile_height <= stage.height }

  prove chosen.columns >= 2 or chosen.rows >= 2
}

pub proof fn tiles_never_overlap(grid: Grid, first: Int, second: Int) {
  require 0 <= first < second < grid.count

  claim not grid.tile(first).overlaps(grid.tile(second))
  claim grid.tile(first).y <= grid.tile(second).y
}

// Each tile is right after the one before it, or else starts the next row.
pub proof fn tiles_are_in_reading_order(grid: Grid, index: Int) {
  require 1 <= index < grid.count

  spec (last, next) = (grid.tile(index - 1), grid.tile(index))
  claim if index % grid.columns == 0 {
    next.y == last.bottom()
  } else {
    next.y == last.y and next.x == last.right()
  }
}

// The margins above and below the grid are as equal as even numbers can be, and so are those beside
// each row.
pub proof fn tiles_are_centered(grid: Grid, row: Int) {
  require 0 <= row < grid.rows

  spec first = grid.tile(row * grid.columns)
  spec last = grid.tile(min((row + 1) * grid.columns, grid.count) - 1)
  claim (grid.stage.width - last.right() - first.x).abs() <= 2
  claim (grid.stage.height - grid.tile(grid.count - 1).bottom() - grid.tile(0).y).abs() <= 2
}

// A stage is only full if no grid has room for more, even with tiles of 2 by 2 pixels. Those stand
// for an exact shape whose shorter side is 2.
pub proof fn no_grid_holds_more(stage: Stage, columns: Side, rows: Side) {
  spec shorter = min(stage.tile_shape.width, stage.tile_shape.height)

  require columns * 2 * stage.tile_shape.width <= stage.width * shorter
  require rows * 2 * stage.tile_shape.height <= stage.height * shorter

  claim columns * rows <= stage.capacity()
}

// This says what "largest" means without using the code's arithmetic. Take any even tile of exactly
// the stage's shape, in any columns and rows that fit and hold everyone: the chosen one is as
// large.
pub proof fn no_larger_tile_fits(
  stage: Stage,
  count: Size,
  columns: Side,
  rows: Side,
  width: EvenSide,
  height: EvenSide,
) {
  require 1 <= count <= stage.capacity(), count <= columns * rows
  require columns * width <= stage.width, rows * height <= stage.height
  require width * stage.tile_shape.height == height * stage.tile_shape.width

  claim width * height <= choose(stage, count).tile_width * choose(stage, count).tile_height

  used_columns = min(columns, count)
  used_rows = count.ceil_div(used_columns)
  prove used_rows <= rows
  side_fits(
    width, used_columns, stage.width, height, used_rows, stage.height, stage.tile_shape.width,
    stage.tile_shape.height,
  )
  side_fits(
    height, used_rows, stage.height, width, used_columns, stage.width, stage.tile_shape.height,
    stage.tile_shape.width,
  )
  prove width <= stage.tile_width(used_columns, used_rows)
  prove height <= stage.tile_height(used_columns, used_rows)
  order_scales(width, stage.tile_width(used_columns, used_rows), height)
  order_scales(
    height,
    stage.tile_height(used_columns, used_rows),
    stage.tile_width(used_columns, used_rows),
  )
  prove width * height <= stage.tile_pixels(count, used_columns)
}

proof fn widest_grid_fits(stage: Stage, count: Size) {
  require 1 <= count <= stage.capacity()

  claim stage.max_columns() >= 1 and stage.tile_pixels(count, min(count, stage.max_columns())) > 0

  columns = min(count, stage.max_columns())
  rows = count.ceil_div(columns)
  prove rows <= stage.max_rows()

  // An importer proves this again without the saved proofs, so each division has a step of its own.
  (across, down) = (stage.tile_shape.width, stage.tile_shape.height)
  halves_fit(stage.width, 1, 1, columns)
  halves_fit(stage.height, 1, 1, rows)
  halves_fit(stage.width, down, across, columns)
  halves_fit(stage.height, across, down, rows)
  prove stage.tile_width(columns, rows) >= 2
  prove stage.tile_height(columns, rows) >= 2
}

proof fn row_is_covered(grid: Grid, row: Int, x: Int, y: Int) {
  require 0 <= row < grid.rows, grid.row_area(row).has(x, y)

  claim grid.covers(x, y)

  column = (x - grid.row_area(row).x) / grid.tile_width
  index = row * grid.columns + column
  prove index / grid.columns == row and index % grid.columns == column
}

// If one side of a tile fits both ways, so does the other side that the shape gives it.
proof fn other_side_fits(
  side: Coordinate,
  repeats: Int,
  room: Side,
  other_repeats: Int,
  other_room: Side,
  share: Side,
  other_share: Side,
) {
  require repeats >= 1, other_repeats >= 1
  require side <= room / repeats, side <= other_room * share / other_share / other_repeats

  spec other_side = side * other_share / share
  claim other_side <= other_room / other_repeats
  claim other_side <= room * other_share / share / repeats

  // An importer has no saved proofs, so each division and product has a step of its own.
  division_undoes(side, repeats, room)
  division_undoes(side, other_repeats, other_room * share / other_share)
  division_undoes(side * other_repeats, other_share, other_room * share)
  division_undoes(other_side, share, side * other_share)
  order_scales(other_side * share, side * other_share, other_repeats)
  division_undoes(other_side * other_repeats, share, other_room * share)
  division_undoes(other_side, other_repeats, other_room)

  order_scales(other_side * share, side * other_share, repeats)
  order_scales(side * repeats, room, other_share)
  division_undoes(other_side * repeats, share, room * other_share)
  division_undoes(other_side, repeats, room * other_share / share)
}

// If tiles of the right shape fit both ways, neither way limits a side to less than it is.
proof fn side_fits(
  side: Side,
  repeats: Side,
  room: Side,
  other_side: Side,
  other_repeats: Side,
  other_room: Side,
  share: Side,
  other_share: Side,
) {
  require repeats * side <= room, other_repeats * other_side <= other_room
  require side * other_share == other_side * share

  claim side <= room / repeats and side <= other_room * share / other_share / other_repeats

  prove side * other_share * other_repeats <= other_room * share
}

proof fn halves_fit(room: Side, share: Side, other_share: Side, repeats: Int) {
  require 1 <= repeats <= room * share / (2 * other_share)

  claim room * share / other_share / repeats >= 2

  prove 2 * repeats * other_share <= room * share
  prove 2 * repeats <= room * share / other_share
}

proof fn division_undoes(part: Int, times: Int, total: Int) {
  require times >= 1, total >= 0

  claim (part <= total / times) == (part * times <= total)
}

proof fn order_scales(smaller: Int, larger: Int, times: Int) {
  require smaller <= larger, times >= 0

  claim smaller * times <= larger * times
}
