import ./grid { Shape }

const wide = Shape { width: 16, height: 9 }
const upright = Shape { width: 9, height: 16 }
const square = Shape { width: 1, height: 1 }

// Each tile's x, y, width and height.
fn spotlit(width: Int, height: Int, shape: Shape, count: Size) -> List<(Int, Int, Int, Int)> {
  arrangement = Arrangement {
    stage: Stage { width, height, tile_shape: shape },
    count,
    has_spotlight: true,
  }

  arrangement.tiles().map(tile => (tile.x, tile.y, tile.width, tile.height))
}

test "the strip is on the right of a wider picture, and at the bottom of a narrower one" {
  expect spotlit(1280, 720, square, 3)
    == [(0, 0, 1024, 720), (1024, 104, 256, 256), (1024, 360, 256, 256)]
  expect spotlit(640, 480, wide, 3) == [(0, 0, 640, 384), (150, 384, 170, 96), (320, 384, 170, 96)]
  expect spotlit(90, 100, upright, 2)[0] == (0, 0, 72, 100)
}

test "if the proportions are the same, it's on the right unless the picture is upright" {
  expect spotlit(1280, 720, wide, 2) == [(0, 0, 1024, 720), (1024, 288, 256, 144)]
  expect spotlit(100, 100, square, 2) == [(0, 0, 80, 100), (80, 40, 20, 20)]
  expect spotlit(720, 1280, upright, 3)
    == [(0, 0, 720, 1024), (216, 1024, 144, 256), (360, 1024, 144, 256)]
}

test "a fifth is rounded down to an even number" {
  expect spotlit(38, 6, square, 2) == [(0, 0, 32, 6), (32, 0, 6, 6)]
  expect spotlit(6, 38, square, 2) == [(0, 0, 6, 32), (0, 32, 6, 6)]
}

test "with nobody in the strip, the spotlight is the whole picture" {
  expect spotlit(640, 480, wide, 1) == [(0, 0, 640, 480)]
}

test strip_capacity {
  Stage { width: 10, height: 4, tile_shape: square }   => 2
  Stage { width: 8, height: 4, tile_shape: square }    => 0
  Stage { width: 18, height: 4, tile_shape: wide }     => 0
  Stage { width: 1280, height: 720, tile_shape: wide } => 25_920
}

test "the tiles and the gaps cover every pixel exactly once" {
  stage = Stage { width: each(8, 22, 40), height: each(18, 30), tile_shape: each(wide, square) }
  has_spotlight = each(false, true)
  most = if has_spotlight { 1 + strip_capacity(stage) } else { stage.capacity() }
  for count in Int(has_spotlight)..=most {
    arrangement = Arrangement { stage, count, has_spotlight }
    expect arrangement.tiles().size == count
    var covers = List.filled(stage.width * stage.height, 0)
    for area in arrangement.tiles() + arrangement.gaps() {
      expect area.is_even() and stage.area().contains(area)
      for y in area.y..area.bottom() {
        for x in area.x..area.right() { covers[y * stage.width + x] += 1 }
      }
    }

    expect covers.all(times => times == 1)
  }
}
