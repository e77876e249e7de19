// Pictures and frames for the tests. The helpers that act on a call are in calls.tests.

import random
import ../core/geometry { Rect, Side }
import ../core/painter { Frame }
import ../core/picture { Color, Picture }

pub const white = Color.from_rgb(255, 255, 255)

pub fn rect(x: Int, y: Int, width: Int, height: Int) -> Rect { Rect { x, y, width, height } }

// A small camera's frame of one color.
pub fn flat(color: Color, timestamp: Int) -> Frame {
  Frame { picture: Picture.filled(32, 18, color), timestamp }
}

pub fn white_camera(timestamp: Int) -> Frame {
  Frame { picture: Picture.filled(640, 360, white), timestamp }
}

pub fn screen(color: Color, timestamp: Int) -> Frame {
  Frame { picture: Picture.filled(1920, 1080, color), timestamp, content: :screen }
}

// Every sample is random, even in the padding after each row, so any that's misplaced shows.
pub fn noise(width: Side, height: Side, seed: u64, padding: Size = 0) -> Picture {
  var rng = random.new(seed)
  luma_stride = width + padding
  color_stride = (width + 1) / 2 + padding
  color_size = color_stride * ((height + 1) / 2)
  luma = List.filled_by(luma_stride * height, _ => u8(rng.below(256)))
  blue = List.filled_by(color_size, _ => u8(rng.below(256)))
  red = List.filled_by(color_size, _ => u8(rng.below(256)))
  Picture(width, height, luma, blue, red, luma_stride, color_stride) catch e { panic("{e}") }
}
