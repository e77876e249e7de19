// Where everything goes, worked out slowly from README.md and NOTES.md. It shares no code with the
// real layout.

import ../gallery { Content, Rect, Shape }

// The last of 0, 2, 4 and so on that fits.
fn largest_even(fits: fn(Int) -> Bool) -> Int {
  var length = 0
  while fits(length + 2) { length += 2 }
  length
}

fn centered(room: Int, length: Int) -> Int { largest_even(start => 2 * start + length <= room) }

data Candidate { columns: Int, rows: Int, width: Int, height: Int }

fn candidate(width: Int, height: Int, shape: Shape, count: Int, columns: Int) -> Candidate {
  var rows = 1
  while rows * columns < count { rows += 1 }
  Candidate {
    columns,
    rows,
    width: largest_even(side => {
      side * columns <= width and side * shape.height * rows <= height * shape.width
    }),
    height: largest_even(side => {
      side * rows <= height and side * shape.width * columns <= width * shape.height
    }),
  }
}

// Returns the tiles in reading order, or none if no grid has room for them.
pub fn plain_tiles(width: Int, height: Int, shape: Shape, count: Int) -> List<Rect>? {
  var tiles = List<Rect>()
  candidates = List.filled_by(count, at => candidate(width, height, shape, count, at + 1))
  best = candidates.min_by(grid => (-grid.width * grid.height, grid.rows, grid.columns))
    else return tiles
  if best.width * best.height == 0 { return none }

  var y = centered(height, best.rows * best.height)
  while tiles.size < count {
    in_row = min(best.columns, count - tiles.size)
    left = centered(width, in_row * best.width)
    for column in 0..in_row {
      tiles.push(Rect { x: left + column * best.width, y, width: best.width, height: best.height })
    }

    y += best.height
  }

  tiles
}

// Returns the spotlight's tile, and then those of a strip with as many of `wanted` as it can hold.
pub fn plain_spotlight_tiles(width: Int, height: Int, shape: Shape, wanted: Int) -> List<Rect> {
  is_wider = width * shape.height > height * shape.width
  is_narrower = width * shape.height < height * shape.width
  is_at_bottom = is_narrower or (not is_wider and height > width)
  fifth = largest_even(length => 5 * length <= if is_at_bottom { height } else { width })
  (x, y) = if is_at_bottom { (0, height - fifth) } else { (width - fifth, 0) }
  for count in reverse 1..=wanted {
    strip = plain_tiles(width - x, height - y, shape, count) else continue
    rest = if is_at_bottom { (width, y) } else { (x, height) }
    return [Rect { x: 0, y: 0, width: rest.0, height: rest.1 }]
      + strip.map(tile => Rect { ..tile, x: x + tile.x, y: y + tile.y })
  }

  [Rect { x: 0, y: 0, width, height }]
}

// What's inside a tile's border.
pub fn plain_window(tile: Rect, border_width: Int) -> Rect {
  border =
    largest_even(width => width <= border_width and 4 * width <= min(tile.width, tile.height))
  Rect {
    x: tile.x + border,
    y: tile.y + border,
    width: tile.width - 2 * border,
    height: tile.height - 2 * border,
  }
}

fn can_half_fill(width: Int, height: Int, area: Rect) -> Bool {
  width * area.height <= 2 * area.width * height and area.width * height <= 2 * width * area.height
}

// The part of the spotlight's window that a frame is placed in.
pub fn plain_spotlight_room(
  content: Content,
  width: Int,
  height: Int,
  window: Rect,
  shape: Shape,
) -> Rect {
  if content == :screen or can_half_fill(width, height, window) { return window }
  largest = candidate(window.width, window.height, shape, count: 1, columns: 1)
  area = Rect {
    x: window.x + centered(window.width, largest.width),
    y: window.y + centered(window.height, largest.height),
    width: largest.width,
    height: largest.height,
  }

  if can_half_fill(width, height, area) { area } else { window }
}

// Returns the part of a frame that's shown, and the part of the picture that shows it.
pub fn plain_place(content: Content, width: Int, height: Int, window: Rect) -> (Rect, Rect) {
  (frame_ratio, window_ratio) = (width * window.height, window.width * height)
  if content == :camera and can_half_fill(width, height, window) {
    // Lines are cut off for as long as what's left would still fill the window.
    var across = width, down = height
    while (across - 1) * window.height >= window_ratio { across -= 1 }
    while (down - 1) * window.width >= frame_ratio { down -= 1 }
    source = Rect { x: (width - across) / 2, y: (height - down) / 2, width: across, height: down }
    return (source, window)
  }

  // Each side is the even number that's nearest to the frame's proportions.
  across =
    largest_even(side => side == 2 or (side <= window.width and (side - 1) * height <= frame_ratio))
  down = largest_even(
    side => side == 2 or (side <= window.height and (side - 1) * width <= window_ratio)
  )
  target = Rect {
    x: window.x + centered(window.width, across),
    y: window.y + centered(window.height, down),
    width: across,
    height: down,
  }

  (Rect { x: 0, y: 0, width, height }, target)
}

pub fn plain_badge_area(window: Rect) -> Rect {
  shorter = min(window.width, window.height)
  side = largest_even(length => {
    length == 2
      or (2 * length <= shorter and length <= 64 and (length <= 16 or 6 * length <= shorter))
  })

  margin = largest_even(length => 4 * length <= side)
  Rect {
    x: window.x + margin,
    y: window.y + window.height - margin - side,
    width: side,
    height: side,
  }
}
