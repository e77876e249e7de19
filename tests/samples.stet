// Pictures for the other tests.

import random
import ../core/geometry { Side }
import ../core/picture { Picture }

// Every sample is random, even in the padding after each row, so any that's misplaced shows.
pub fn noise(width: Side, height: Side, seed: u64, padding: Size = 0) -> Picture {
  var rng = random.new(seed)
  luma_stride = width + padding
  color_stride = (width + 1) / 2 + padding
  color_size = color_stride * ((height + 1) / 2)
  luma = List.filled_by(luma_stride * height, _ => u8(rng.below(256)))
  blue = List.filled_by(color_size, _ => u8(rng.below(256)))
  red = List.filled_by(color_size, _ => u8(rng.below(256)))
  Picture(width, height, luma, blue, red, luma_stride, color_stride) catch e { panic("{e}") }
}
