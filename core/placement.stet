// Decides whether a frame is cropped or padded, and by how much.

import ./geometry { Coordinate, Rect, Side, even_margin, max_side }
import ./grid { Shape }

pub type Content = camera | screen

// Which kind of tile a frame goes in. The spotlight's can have any proportions, so it comes with
// the tile shape, which the others have already.
pub type Seat = plain | spotlight(Shape)

// The source is a part of the frame, which is scaled to cover the target, a part of the picture.
pub data Placement { source: Rect, target: Rect }
  where source.width >= 1
    and source.right() <= max_side
    and source.height >= 1
    and source.bottom() <= max_side
    and target.is_even()
    and target.width >= 2
    and target.height >= 2

// Whether half of a frame is enough to fill an area.
pub spec fn is_half_enough(width: Int, height: Int, area: Rect) -> Bool {
  2 * width * area.height >= area.width * height and 2 * area.width * height >= width * area.height
}

// Whether a side is the longest even one at which a shape fits its room both ways.
pub spec fn is_longest_side(
  side: Int,
  room: Int,
  other_room: Int,
  share: Int,
  other_share: Int,
) -> Bool {
  side % 2 == 0
    and (side <= room and side * other_share <= other_room * share)
    and not (side + 2 <= room and (side + 2) * other_share <= other_room * share)
}

// The part of a window that a frame should be placed in. It's all of it, unless a camera in the
// spotlight can fill only the tile shape.
pub spec fn room_for(content: Content, width: Int, height: Int, window: Rect, seat: Seat) -> Rect {
  require window.is_even(), window.right() <= max_side, window.bottom() <= max_side

  :spotlight(tile_shape) = seat else return window
  largest = largest_area(window, tile_shape)
  needs_shape = content == :camera
    and not is_half_enough(width, height, window)
    and is_half_enough(width, height, largest)
  if needs_shape { largest } else { window }
}

// Whether a frame is shown as it should be in a window.
pub spec fn Placement.suits(self, content: Content, width: Int, height: Int, window: Rect) -> Bool {
  opaque

  (source, target) = (@source, @target)

  // A camera fills the window if half of its frame is enough for that. Any other frame is whole.
  fills = content == :camera and is_half_enough(width, height, window)
  is_right_part = if fills {
    target == window and (source.width == width or source.height == height)
  } else {
    source.width == width and source.height == height
  }

  is_largest = target.width == window.width or target.height == window.height

  // Only rounding stretches it: a side may be off by one pixel of the source, or two of the target.
  is_in_shape = (source.width * target.height - target.width * source.height).abs()
    <= max(target.width, max(target.height, 2 * max(source.width, source.height)))

  is_centered = (width - source.right() - source.x).abs() <= 1
    and (height - source.bottom() - source.y).abs() <= 1
    and (window.right() - target.right() - (target.x - window.x)).abs() <= 2
    and (window.bottom() - target.bottom() - (target.y - window.y)).abs() <= 2

  is_right_part and is_largest and is_in_shape and is_centered
}

// A screen is always shown whole. A camera is cropped to fill the window, unless that would cut off
// more than half of its frame, and probably part of a face, as it would for an upright phone.
pub fn place(content: Content, width: Side, height: Side, window: Rect, seat: Seat) -> Placement {
  require window.is_even(), window.width >= 2, window.height >= 2
  require window.right() <= max_side, window.bottom() <= max_side

  spec whole = Rect { x: 0, y: 0, width, height }
  claim if content == :screen { result.source == whole }
  claim whole.contains(result.source)
  claim 2 * result.source.width * result.source.height >= width * height
  claim result.target.is_even() and window.contains(result.target)
  claim result.suits(content, width, height, room_for(content, width, height, window, seat))

  if content == :screen { return padded(width, height, window) }
  if can_fill(width, height, window) { return cropped(width, height, window) }

  // The spotlight might pad a camera that fills a tile of the grid, and so make its face smaller.
  if seat is :spotlight(tile_shape) {
    area = largest_area(window, tile_shape)
    if can_fill(width, height, area) { return cropped(width, height, area) }
  }

  padded(width, height, window)
}

// The middle of the window, in the tile shape's proportions. One side may round down to 0, and then
// no frame can fill it.
fn largest_area(window: Rect, tile_shape: Shape) -> Rect {
  require window.is_even(), window.right() <= max_side, window.bottom() <= max_side

  claim result.is_even() and window.contains(result)
  claim result.width == window.width or result.height == window.height
  claim is_longest_side(
    result.width, window.width, window.height, tile_shape.width, tile_shape.height,
  )
  claim is_longest_side(
    result.height, window.height, window.width, tile_shape.height, tile_shape.width,
  )
  claim 0 <= window.right() - result.right() - (result.x - window.x) <= 2
  claim 0 <= window.bottom() - result.bottom() - (result.y - window.y) <= 2

  width = min(window.width, window.height * tile_shape.width / tile_shape.height) / 2 * 2
  height = min(window.height, window.width * tile_shape.height / tile_shape.width) / 2 * 2
  centered(width, height, window)
}

// Whether a frame can fill an area and keep at least half of itself.
fn can_fill(width: Side, height: Side, area: Rect) -> Bool {
  // These are the frame's and the area's proportions, over a common denominator.
  (frame_ratio, area_ratio) = (width * area.height, area.width * height)
  2 * min(frame_ratio, area_ratio) >= max(frame_ratio, area_ratio)
}

// Fills an area with the middle of the frame.
fn cropped(width: Side, height: Side, area: Rect) -> Placement {
  require area.is_even(), area.width > 0, area.height > 0
  proved require is_half_enough(width, height, area)

  claim 2 * result.source.width * result.source.height >= width * height
  claim result.target == area and result.suits(:camera, width, height, area)

  kept_width = min(width, (height * area.width).ceil_div(area.height))
  kept_height = min(height, (width * area.height).ceil_div(area.width))

  // One side is kept whole, and at least half of the other.
  prove kept_width == width or kept_height == height
  prove 2 * kept_width >= width and 2 * kept_height >= height
  source = Rect {
    x: (width - kept_width) / 2,
    y: (height - kept_height) / 2,
    width: kept_width,
    height: kept_height,
  }

  Placement { source, target: area }
}

// Shows the whole frame in the middle of the window.
fn padded(width: Side, height: Side, window: Rect) -> Placement {
  require window.is_even(), window.width >= 2, window.height >= 2
  require window.right() <= max_side, window.bottom() <= max_side

  claim result.source == Rect { x: 0, y: 0, width, height } and window.contains(result.target)
  claim result.suits(:screen, width, height, window)

  shown_width = min(window.width, nearest_even_side(window.height * width, height))
  shown_height = min(window.height, nearest_even_side(window.width * height, width))
  target = centered(shown_width, shown_height, window)
  Placement { source: Rect { x: 0, y: 0, width, height }, target }
}

fn centered(width: Coordinate, height: Coordinate, window: Rect) -> Rect {
  require width <= window.width, height <= window.height
  require window.right() <= max_side, window.bottom() <= max_side

  Rect {
    x: window.x + even_margin(window.width, width),
    y: window.y + even_margin(window.height, height),
    width,
    height,
  }
}

// Never 0, so that even a sliver of a frame is shown.
fn nearest_even_side(numerator: Size, denominator: Side) -> Int {
  max(2, (numerator / denominator + 1) / 2 * 2)
}

// If half of a camera's frame can fill the largest area of the tile shape, which is `across` by
// `down`, then in the spotlight it fills an area at least that large.
pub proof fn half_fills_the_shape(
  width: Side,
  height: Side,
  window: Rect,
  tile_shape: Shape,
  across: Side,
  down: Side,
) {
  require window.is_even(), window.width >= 2, window.height >= 2
  require window.right() <= max_side, window.bottom() <= max_side

  spec room = room_for(:camera, width, height, window, :spotlight(tile_shape))
  claim if is_longest_side(across, window.width, window.height, tile_shape.width, tile_shape.height)
      and is_longest_side(down, window.height, window.width, tile_shape.height, tile_shape.width)
      and is_half_enough(width, height, Rect { x: 0, y: 0, width: across, height: down }) {
    place(:camera, width, height, window, :spotlight(tile_shape)).target == room
      and room.width >= across
      and room.height >= down
  }

  largest = largest_area(window, tile_shape)
  one_side_is_longest(
    across, largest.width, window.width, window.height, tile_shape.width, tile_shape.height,
  )
  one_side_is_longest(
    down, largest.height, window.height, window.width, tile_shape.height, tile_shape.width,
  )
}

proof fn one_side_is_longest(
  one: Int,
  other: Int,
  room: Int,
  other_room: Int,
  share: Side,
  other_share: Side,
) {
  claim if is_longest_side(one, room, other_room, share, other_share)
      and is_longest_side(other, room, other_room, share, other_share) {
    one == other
  }
}
