const wide = Shape { width: 16, height: 9 }
const hd = Stage { width: 1280, height: 720, tile_shape: wide }

// Columns, rows, and a tile's width and height.
fn summary(stage: Stage, count: Size) -> (Int, Int, Int, Int) {
  grid = choose(stage, count)
  (grid.columns, grid.rows, grid.tile_width, grid.tile_height)
}

test summary {
  hd, 1  => (1, 1, 1280, 720)
  hd, 2  => (2, 1, 640, 360)
  hd, 3  => (2, 2, 640, 360)
  hd, 5  => (3, 2, 426, 240)
  hd, 7  => (3, 3, 426, 240)
  hd, 10 => (4, 3, 320, 180)
  hd, 49 => (7, 7, 182, 102)
  Stage { width: 720, height: 1280, tile_shape: wide }, 3 => (1, 3, 720, 404)
  Stage { ..hd, tile_shape: Shape { width: 1, height: 1 } }, 6 => (3, 2, 360, 360)
}

test "the grid is centered, and so is a short last row" {
  grid = choose(hd, 5)
  expect grid.tile(0) == Rect { x: 0, y: 120, width: 426, height: 240 }
  expect grid.tile(3) == Rect { x: 214, y: 360, width: 426, height: 240 }
  expect grid.tile(4) == Rect { x: 640, y: 360, width: 426, height: 240 }
}

test "a full stage has the smallest tiles that there can be" {
  expect hd.capacity() == 360 * 360
  expect summary(hd, hd.capacity()) == (360, 360, 2, 2)
  expect Stage { width: 2, height: 2, tile_shape: wide }.capacity() == 0
}

// Grows a tile two pixels at a time, for as long as the exact shape would still fit its cell.
fn plain_pixels(stage: Stage, count: Int, columns: Int) -> Int {
  var rows = 1, width = 0, height = 0
  while rows * columns < count { rows += 1 }
  (across, down) = (stage.tile_shape.width, stage.tile_shape.height)
  while (width + 2) * columns <= stage.width
      and (width + 2) * down * rows <= stage.height * across {
    width += 2
  }

  while (height + 2) * rows <= stage.height
      and (height + 2) * across * columns <= stage.width * down {
    height += 2
  }

  width * height
}

test "every small stage gets its largest tiles, up to exactly its capacity" {
  shape = each(wide, Shape { width: 1, height: 1 }, Shape { width: 2, height: 3 })
  stage = Stage { width: each(2, 6, 14, 20), height: each(2, 4, 10, 18), tile_shape: shape }
  for count in 1..=stage.capacity() + 1 {
    var most = 0
    for columns in 1..=count { most = max(most, plain_pixels(stage, count, columns)) }
    expect (most > 0) == (count <= stage.capacity())
    if most > 0 {
      (_, _, width, height) = summary(stage, count)
      expect width * height == most
    }
  }
}

test "the tiles and the gaps cover every pixel exactly once" {
  stage = Stage { width: each(22, 40), height: each(18, 30), tile_shape: wide }
  grid = choose(stage, each(1..14))
  areas = grid.gaps() + List.filled_by(grid.count, index => grid.tile(index))
  var covers = List.filled(stage.width * stage.height, 0)
  for area in areas {
    expect area.is_even() and stage.area().contains(area)
    for y in area.y..area.bottom() {
      for x in area.x..area.right() { covers[y * stage.width + x] += 1 }
    }
  }

  expect covers.all(count => count == 1)
}
