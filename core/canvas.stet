// The shared picture, which notices the blocks in which a write has changed something.
//
// A sample that's changed and then changed back still counts, so write each at most once between
// two calls of `take_changed_blocks`.

import masks
import parallel
import ./geometry { Coordinate, EvenSide, Rect, Stride }
import ./pen { Pen, band_height, block_size, stripe_blocks, stripe_height }
import ./picture { Channel, Color, Picture }

// There's a byte for each block, which isn't 0 if it has changed. Each row of them is padded.
pub type Canvas { pub readonly picture: Picture, changed: List<u8> }

// How many blocks are looked at together. A row of blocks is padded to a multiple of this.
const blocks_per_mask = 16

fn padded_blocks(width: EvenSide) -> Stride { width.ceil_div(block_size).round_up(blocks_per_mask) }

// Every block starts out as changed, since nobody has seen it yet.
pub fn Canvas.new(width: EvenSide, height: EvenSide, color: Color) -> Canvas {
  row = List.filled_by(padded_blocks(width), column => u8(Int(column * block_size < width)))
  changed = row.repeat(height.ceil_div(block_size))
  Canvas { picture: Picture.filled(width, height, color), changed }
}

pub type Cores = one | several

// Calls `paint` for each channel of each stripe that has some of the rows from `top` to `bottom`.
// It's given the stripe's samples, which it has to pass to the pen. Stripes share no sample and no
// block, so the result is the same on any number of cores.
pub fn Canvas.draw(
  edit self,
  top: Coordinate,
  bottom: Coordinate,
  cores: Cores,
  paint: pure fn(edit Pen, edit [u8]),
) {
  require top < bottom <= @picture.height()

  (width, height) = (@picture.width(), @picture.height())
  (first, end) = (top / stripe_height, bottom.ceil_div(stripe_height))
  (luma_size, color_size) = (stripe_height * width, stripe_height * width / 4)
  flag_count = stripe_blocks * padded_blocks(width)
  original: ProofOnly<Picture> = proof_only(@picture)
  edit changed = @changed[first * flag_count..]
  @picture.edit_samples(first * stripe_height, (edit luma, edit blue, edit red) => {
    if cores == :several {
      parallel.each_index(
        end - first,
        at => draw_stripe(
          stripe_area(first + at, width, height),
          edit luma.chunk_up_to(at, luma_size),
          edit blue.chunk_up_to(at, color_size),
          edit red.chunk_up_to(at, color_size),
          edit changed.chunk_up_to(at, flag_count),
          original,
          paint,
        ),
      )
    } else {
      for at in 0..end - first {
        draw_stripe(
          stripe_area(first + at, width, height),
          edit luma.chunk_up_to(at, luma_size),
          edit blue.chunk_up_to(at, color_size),
          edit red.chunk_up_to(at, color_size),
          edit changed.chunk_up_to(at, flag_count),
          original,
          paint,
        )
      }
    }
  })
}

fn stripe_area(stripe: Size, width: EvenSide, height: EvenSide) -> Rect {
  y = stripe * stripe_height
  Rect { x: 0, y, width, height: min(stripe_height, height - y) }
}

fn draw_stripe(
  area: Rect,
  edit luma: [u8],
  edit blue: [u8],
  edit red: [u8],
  edit changed: [u8],
  original: ProofOnly<Picture>,
  paint: pure fn(edit Pen, edit [u8]),
) {
  for channel in Channel.all {
    edit samples = match channel {
      :luma => luma
      :blue => blue
      :red => red
    }

    columns = padded_blocks(area.width)
    var pen =
      Pen(channel, area.in_samples(channel.step), columns, proof_only(original.plane(channel)))
    paint(edit pen, edit samples)
    pen.flag_blocks(proof_only(samples), columns, edit changed)
  }
}

// Calls `visit` with the parts of an area that are in this stripe, cut into bands that can each be
// written at once.
pub inline fn each_band(stripe: Rect, area: Rect, visit: fn(Rect)) {
  bottom = min(area.bottom(), stripe.bottom())
  var y = max(area.y, stripe.y)
  while y < bottom {
    end = min(bottom, y.round_down(band_height) + band_height)
    visit(Rect { ..area, y, height: end - y })
    y = end
  }
}

pub fn Canvas.fill(edit self, area: Rect, color: Color) {
  require area.is_even()

  if area.width == 0 or area.height == 0 { return }
  @draw(area.y, area.bottom(), :one, (edit pen, edit samples) => {
    part = area.in_samples(pen.channel.step)
    row = List.filled(part.width, color.sample(pen.channel))
    stripe = pen.area
    each_band(stripe, part, band => pen.write(edit samples, band, row, 0))
  })
}

// Returns the blocks that have changed since the last call, in reading order. Those at the right
// and the bottom are cut off where the picture ends.
pub simd fn Canvas.take_changed_blocks(edit self) -> List<Rect> {
  (width, height) = (@picture.width(), @picture.height())
  var count = 0
  for flag in @changed { count += flag }
  var blocks = List<Rect>()
  if count == 0 { return blocks }

  blocks.reserve_exact(count)
  for row in 0..height.ceil_div(block_size) {
    y = row * block_size
    flags = @changed.chunk(row, padded_blocks(width))
    for first in 0..flags.size by blocks_per_mask {
      some_flags = flags[first..first + blocks_per_mask]
      var mask = u64(masks.bitmask_x16(k => some_flags[k] != 0))
      while mask != 0 {
        x = (first + masks.first_set_bit(mask)) * block_size
        blocks.push(Rect {
          x,
          y,
          width: min(block_size, width - x),
          height: min(block_size, height - y),
        })

        mask = masks.clear_first_set_bit(mask)
      }
    }
  }

  @changed.fill(0)
  blocks
}
