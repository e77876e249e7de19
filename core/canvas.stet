// The shared picture, which notices the blocks in which a write has changed something.
//
// A sample that's changed and then changed back still counts, so write each at most once between
// two calls of `take_changed_blocks`.

import masks
import parallel
import ./buffer { Buffer }
import ./geometry { Coordinate, EvenSide, Rect, Stride }
import ./picture { Channel, Color, Picture }

// The side of a video encoder's macroblock.
pub const block_size = 16

// The picture is drawn in stripes, each of which is as wide as it is, and this many blocks high.
const stripe_blocks = 6
pub const stripe_height = stripe_blocks * block_size

// There's a byte for each block, which isn't 0 if it has changed. Each row of them is padded.
pub type Canvas { pub readonly picture: Picture, changed: List<u8> }

// How many blocks are looked at together. A row of blocks is padded to a multiple of this.
const blocks_per_mask = 16

fn padded_blocks(width: EvenSide) -> Stride { width.ceil_div(block_size).round_up(blocks_per_mask) }

// Every block starts out as changed, since nobody has seen it yet.
pub fn Canvas.new(width: EvenSide, height: EvenSide, color: Color) -> Canvas {
  row = List.filled_by(padded_blocks(width), column => u8(Int(column * block_size < width)))
  changed = row.repeat(height.ceil_div(block_size))
  Canvas { picture: Picture.filled(width, height, color), changed }
}

// Writes to one channel of one stripe. Its area and its arguments count samples, and not pixels.
pub type Pen {
  pub readonly channel: Channel,
  pub readonly area: Rect,
  // For each row of blocks, a byte for each column of samples, which isn't 0 if any of those has
  // changed. That keeps blocks, and any branch, out of the loop that writes.
  changes: Buffer<u8>,
  changes_stride: Stride,
}

pub type Cores = one | several

// Calls `paint` for each channel of each stripe that has some of the rows from `top` to `bottom`.
// It's given the stripe's samples, which it has to pass to the pen. Stripes share no sample and no
// block, so the result is the same on any number of cores.
pub fn Canvas.draw(
  edit self,
  top: Coordinate,
  bottom: Coordinate,
  cores: Cores,
  paint: pure fn(edit Pen, edit [u8]),
) {
  require top < bottom <= @picture.height()

  (width, height) = (@picture.width(), @picture.height())
  (first, end) = (top / stripe_height, bottom.ceil_div(stripe_height))
  (luma_size, color_size) = (stripe_height * width, stripe_height * width / 4)
  flag_count = stripe_blocks * padded_blocks(width)
  edit changed = @changed[first * flag_count..]
  @picture.edit_samples(first * stripe_height, (edit luma, edit blue, edit red) => {
    if cores == :several {
      parallel.each_index(
        end - first,
        at => draw_stripe(
          stripe_area(first + at, width, height),
          edit luma.chunk_up_to(at, luma_size),
          edit blue.chunk_up_to(at, color_size),
          edit red.chunk_up_to(at, color_size),
          edit changed.chunk_up_to(at, flag_count),
          paint,
        ),
      )
    } else {
      for at in 0..end - first {
        draw_stripe(
          stripe_area(first + at, width, height),
          edit luma.chunk_up_to(at, luma_size),
          edit blue.chunk_up_to(at, color_size),
          edit red.chunk_up_to(at, color_size),
          edit changed.chunk_up_to(at, flag_count),
          paint,
        )
      }
    }
  })
}

fn stripe_area(stripe: Size, width: EvenSide, height: EvenSide) -> Rect {
  y = stripe * stripe_height
  Rect { x: 0, y, width, height: min(stripe_height, height - y) }
}

fn draw_stripe(
  area: Rect,
  edit luma: [u8],
  edit blue: [u8],
  edit red: [u8],
  edit changed: [u8],
  paint: pure fn(edit Pen, edit [u8]),
) {
  for channel in Channel.all {
    edit samples = match channel {
      :luma => luma
      :blue => blue
      :red => red
    }

    var pen = Pen {
      channel,
      area: area.in_samples(channel.step),
      changes: Buffer<u8>.new(0),
      changes_stride: padded_blocks(area.width) * block_size / channel.step,
    }

    paint(edit pen, edit samples)
    edit changes = pen.changes.items(stripe_blocks * pen.changes_stride)
    note_changes(channel, changes[..changed.size * block_size / channel.step], edit changed)
  }
}

simd fn note_changes(channel: Channel, changes: [u8], edit changed: [u8]) {
  require changes.size == changed.size * (block_size / channel.step)

  if channel == :luma {
    for at, edit flag in changed {
      flag |= u8(Int((changes.load_le64(16 * at) | changes.load_le64(16 * at + 8)) != 0))
    }
  } else {
    for at, edit flag in changed { flag |= u8(Int(changes.load_le64(8 * at) != 0)) }
  }
}

// The most rows that a pen writes at once. It's the height of a block in a color plane.
pub const band_height = 8

// Calls `visit` with the parts of an area that are in this stripe, cut into bands that can each be
// written at once.
pub inline fn each_band(stripe: Rect, area: Rect, visit: fn(Rect)) {
  bottom = min(area.bottom(), stripe.bottom())
  var y = max(area.y, stripe.y)
  while y < bottom {
    end = min(bottom, y.round_down(band_height) + band_height)
    visit(Rect { ..area, y, height: end - y })
    y = end
  }
}

// A band's rows are too short and far apart for the processor to see them coming.
pub fn Pen.prefetch(self, samples: [u8], band: Rect) {
  start = (band.y - @area.y) * @area.width + band.x
  for y in 0..band.height {
    for x in 0..band.width + 63 by 64 { samples.prefetch(start + y * @area.width + x) }
  }
}

// Copies rows, which start `stride` bytes apart, to a band of the stripe's samples.
pub fn Pen.write(edit self, edit samples: [u8], band: Rect, rows: [u8], stride: Stride) {
  require @area.contains(band), 1 <= band.height <= band_height - band.y % band_height
  require samples.size == @area.width * @area.height
  require rows.size >= (band.height - 1) * stride + band.width

  y = band.y - @area.y
  block_row = y * @channel.step / block_size
  edit all_changes = @changes.items(stripe_blocks * @changes_stride)
  edit changes = all_changes[block_row * @changes_stride + band.x..][..band.width]
  edit target = samples[y * @area.width + band.x..][..(band.height - 1) * @area.width + band.width]
  source = rows[..(band.height - 1) * stride + band.width]
  if band.width >= 64 {
    store<64>(source, stride, edit target, @area.width, band.height, edit changes)
  } else if band.width >= 16 {
    store<16>(source, stride, edit target, @area.width, band.height, edit changes)
  } else {
    store<1>(source, stride, edit target, @area.width, band.height, edit changes)
  }
}

simd fn store<run>(
  source: [u8],
  source_stride: Stride,
  edit target: [u8],
  target_stride: Stride,
  height: Stride,
  edit changes: [u8],
) {
  require changes.size >= run, height >= 1
  require source.size == (height - 1) * source_stride + changes.size
  require target.size == (height - 1) * target_stride + changes.size

  // The last run overlaps the one before it, which is harmless, and faster than a scalar tail.
  for next in 0..changes.size by run {
    x = min(next, changes.size - run)
    var differences = [u8(0); run]
    for y in 0..height {
      var samples = [u8(0); run]
      for k in 0..run { samples[k] = source[y * source_stride + x + k] }
      edit row = target[y * target_stride + x..][..run]
      for k in 0..run { differences[k] |= row[k] ^ samples[k] }
      for k in 0..run { row[k] = samples[k] }
    }

    for k in 0..run { changes[x + k] |= differences[k] }
  }
}

pub fn Canvas.fill(edit self, area: Rect, color: Color) {
  require area.is_even()

  if area.width == 0 or area.height == 0 { return }
  @draw(area.y, area.bottom(), :one, (edit pen, edit samples) => {
    part = area.in_samples(pen.channel.step)
    row = List.filled(part.width, color.sample(pen.channel))
    stripe = pen.area
    each_band(stripe, part, band => pen.write(edit samples, band, row, 0))
  })
}

// Returns the blocks that have changed since the last call, in reading order. Those at the right
// and the bottom are cut off where the picture ends.
pub simd fn Canvas.take_changed_blocks(edit self) -> List<Rect> {
  (width, height) = (@picture.width(), @picture.height())
  var count = 0
  for flag in @changed { count += flag }
  var blocks = List<Rect>()
  if count == 0 { return blocks }

  blocks.reserve_exact(count)
  for row in 0..height.ceil_div(block_size) {
    y = row * block_size
    flags = @changed.chunk(row, padded_blocks(width))
    for first in 0..flags.size by blocks_per_mask {
      some_flags = flags[first..first + blocks_per_mask]
      var mask = u64(masks.bitmask_x16(k => some_flags[k] != 0))
      while mask != 0 {
        x = (first + masks.first_set_bit(mask)) * block_size
        blocks.push(Rect {
          x,
          y,
          width: min(block_size, width - x),
          height: min(block_size, height - y),
        })

        mask = masks.clear_first_set_bit(mask)
      }
    }
  }

  @changed.fill(0)
  blocks
}
