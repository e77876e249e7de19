// The shared picture, which notices the blocks in which a write has changed something.
//
// A sample that's changed and then changed back still counts, so write each at most once between
// two calls of `take_changed_blocks`.

import ./geometry { Coordinate, EvenSide, Rect }
import ./picture { Channel, Color, Picture }

// The side of a video encoder's macroblock.
pub const block_size = 16

// A row of blocks. It has a byte for each column of samples, which isn't 0 if any sample in that
// column has changed. That keeps blocks, and any branch, out of the loop that writes.
type Strip { luma_changes: List<u8>, color_changes: List<u8>, was_written: Bool }

pub type Canvas { pub readonly picture: Picture, strips: List<Strip> }

// Every block starts out as changed, since nobody has seen it yet.
pub fn Canvas.new(width: EvenSide, height: EvenSide, color: Color) -> Canvas {
  padded_width = width.round_up(block_size)
  strips = List.filled_by(height.ceil_div(block_size), _ => Strip {
    luma_changes: List.filled(padded_width, u8(1)),
    color_changes: List.filled(padded_width / 2, u8(1)),
    was_written: true,
  })

  Canvas { picture: Picture.filled(width, height, color), strips }
}

// Writes part of one row. Here x and y count the channel's samples, and not pixels.
pub fn Canvas.write(edit self, channel: Channel, x: Coordinate, y: Coordinate, samples: [u8]) {
  require x + samples.size <= @picture.plane(channel).width, y < @picture.plane(channel).height

  // A tile's rows are too short and far apart for the processor to see the next ones coming.
  plane = @picture.plane(channel)
  for at in 0..samples.size + 63 by 64 { plane.samples.prefetch((y + 4) * plane.stride + x + at) }

  edit strip = @strips[y * channel.step / block_size]
  strip.was_written = true
  edit changes = if channel == :luma { strip.luma_changes } else { strip.color_changes }
  edit row = @picture.row_to_edit(channel, y)
  store(samples, edit row[x..x + samples.size], edit changes[x..x + samples.size])
}

// How many samples are stored at once.
const run = 32

simd fn store(samples: [u8], edit row: [u8], edit changes: [u8]) {
  require row.size == samples.size, changes.size == samples.size

  if samples.size < run {
    for x, sample in samples {
      changes[x] |= row[x] ^ sample
      row[x] = sample
    }

    return
  }

  // The last run overlaps the one before it, which is harmless, and faster than a scalar tail.
  for next in 0..samples.size by run {
    x = min(next, samples.size - run)
    for k in 0..run { changes[x + k] |= row[x + k] ^ samples[x + k] }
    for k in 0..run { row[x + k] = samples[x + k] }
  }
}

pub fn Canvas.fill(edit self, area: Rect, color: Color) {
  require area.is_even()

  for channel in Channel.all {
    part = area.in_samples(channel.step)
    samples = List.filled(part.width, color.sample(channel))
    for y in part.y..part.bottom() { @write(channel, part.x, y, samples) }
  }
}

// Returns the blocks that have changed since the last call, in reading order. Those at the right
// and the bottom are cut off where the picture ends.
pub fn Canvas.take_changed_blocks(edit self) -> List<Rect> {
  var blocks = List<Rect>()
  for row, edit strip in @strips {
    if not strip.was_written { continue }

    y = row * block_size
    height = min(block_size, @picture.height() - y)
    for x in 0..@picture.width() by block_size {
      if strip.has_changed(x) {
        blocks.push(Rect { x, y, width: min(block_size, @picture.width() - x), height })
      }
    }

    strip.luma_changes.fill(0)
    strip.color_changes.fill(0)
    strip.was_written = false
  }

  blocks
}

// Looks at the 16 columns of brightness and the 8 of color in the block that starts at x.
fn Strip.has_changed(self, x: Coordinate) -> Bool {
  luma = @luma_changes.load_le64(x) | @luma_changes.load_le64(x + 8)
  (luma | @color_changes.load_le64(x / 2)) != 0
}
