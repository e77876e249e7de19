// Decides whether a frame is cropped or padded, and by how much.

import ./geometry { Rect, Side, even_margin, max_side }

pub type Content = camera | screen

// The source is a part of the frame, which is scaled to cover the target, a part of the picture.
pub data Placement { source: Rect, target: Rect }
  where source.width >= 1
    and source.right() <= max_side
    and source.height >= 1
    and source.bottom() <= max_side
    and target.is_even()
    and target.width >= 2
    and target.height >= 2

// Whether a frame is shown as it should be in a window.
pub spec fn Placement.suits(self, content: Content, width: Int, height: Int, window: Rect) -> Bool {
  opaque

  (source, target) = (@source, @target)

  // A camera fills the window if half of its frame is enough for that. Any other frame is whole.
  fills = content == :camera
    and 2 * width * window.height >= window.width * height
    and 2 * window.width * height >= width * window.height
  is_right_part = if fills {
    target == window and (source.width == width or source.height == height)
  } else {
    source.width == width and source.height == height
  }

  is_largest = target.width == window.width or target.height == window.height

  // Only rounding stretches it: a side may be off by one pixel of the source, or two of the target.
  is_in_shape = (source.width * target.height - target.width * source.height).abs()
    <= max(target.width, max(target.height, 2 * max(source.width, source.height)))

  is_centered = (width - source.right() - source.x).abs() <= 1
    and (height - source.bottom() - source.y).abs() <= 1
    and (window.right() - target.right() - (target.x - window.x)).abs() <= 2
    and (window.bottom() - target.bottom() - (target.y - window.y)).abs() <= 2

  is_right_part and is_largest and is_in_shape and is_centered
}

// A screen is always shown whole. A camera is cropped to fill the window, unless that would cut off
// more than half of its frame, and probably part of a face, as it would for an upright phone.
pub fn place(content: Content, width: Side, height: Side, window: Rect) -> Placement {
  require window.is_even(), window.width >= 2, window.height >= 2
  require window.right() <= max_side, window.bottom() <= max_side

  spec whole = Rect { x: 0, y: 0, width, height }
  claim if content == :screen { result.source == whole }
  claim whole.contains(result.source)
  claim 2 * result.source.width * result.source.height >= width * height
  claim result.target.is_even() and window.contains(result.target)
  claim result.suits(content, width, height, window)

  // These are the frame's and the window's proportions, over a common denominator.
  (frame_ratio, window_ratio) = (width * window.height, window.width * height)
  keeps_half = 2 * min(frame_ratio, window_ratio) >= max(frame_ratio, window_ratio)
  if content == :camera and keeps_half {
    Placement { source: cropped(width, height, window), target: window }
  } else {
    Placement { source: Rect { x: 0, y: 0, width, height }, target: padded(width, height, window) }
  }
}

// The middle of the frame, in the window's proportions.
fn cropped(width: Side, height: Side, window: Rect) -> Rect {
  require window.width > 0, window.height > 0

  kept_width = min(width, (height * window.width).ceil_div(window.height))
  kept_height = min(height, (width * window.height).ceil_div(window.width))
  Rect {
    x: (width - kept_width) / 2,
    y: (height - kept_height) / 2,
    width: kept_width,
    height: kept_height,
  }
}

// The middle of the window, in the frame's proportions.
fn padded(width: Side, height: Side, window: Rect) -> Rect {
  require window.right() <= max_side, window.bottom() <= max_side

  shown_width = min(window.width, nearest_even_side(window.height * width, height))
  shown_height = min(window.height, nearest_even_side(window.width * height, width))
  Rect {
    x: window.x + even_margin(window.width, shown_width),
    y: window.y + even_margin(window.height, shown_height),
    width: shown_width,
    height: shown_height,
  }
}

// Never 0, so that even a sliver of a frame is shown.
fn nearest_even_side(numerator: Size, denominator: Side) -> Int {
  max(2, (numerator / denominator + 1) / 2 * 2)
}
