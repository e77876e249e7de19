// The shared picture, which notices the blocks in which a drawing has changed something.
//
// A sample that's changed and then changed back still counts, so draw each at most once between
// two calls of `take_changed_blocks`.

part proofs/canvas

import masks
import parallel
import ./geometry { Coordinate, EvenSide, Rect, Stride, cell, max_side }
import ./pen { Brush, Pen, block_size, new_pen_is_fresh, stripe_blocks, stripe_height }
import ./picture { Channel, Color, Picture, Spot }

// There's a byte for each block, which isn't 0 if it has changed. Each row of them is padded.
pub type Canvas { pub readonly picture: Picture, changed: List<u8> }
  claim @picture.width() % 2 == 0 and @picture.height() % 2 == 0 and @picture.is_packed()
  claim @changed.size == @picture.height().ceil_div(block_size) * padded_blocks(@picture.width())
  claim every row in 0..@picture.height().ceil_div(block_size) {
    every column in @picture.width().ceil_div(block_size)..padded_blocks(@picture.width()) {
      cell(@changed, padded_blocks(@picture.width()), column, row) == 0
    }
  }

pub spec fn Canvas.area(self) -> Rect {
  Rect { x: 0, y: 0, width: @picture.width(), height: @picture.height() }
}

// A block, counted in blocks from the top left corner.
pub spec data Block { column: Int, row: Int }

pub spec fn Block.has(self, spot: Spot) -> Bool {
  spot.x * spot.channel.step / 16 == @column and spot.y * spot.channel.step / 16 == @row
}

pub spec fn Block.is_in(self, picture: Picture) -> Bool {
  0 <= 16 * @column < picture.width() and 0 <= 16 * @row < picture.height()
}

// The block's pixels. At the right and the bottom, it's cut off where the picture ends.
pub spec fn Block.area_in(self, picture: Picture) -> Rect? {
  if not @is_in(picture) { return none }
  (x, y) = (16 * @column, 16 * @row)
  Rect { x, y, width: min(16, picture.width() - x), height: min(16, picture.height() - y) }
}

// The block that an area starts in.
pub spec fn block_of(area: Rect) -> Block { Block { column: area.x / 16, row: area.y / 16 } }

pub spec fn is_in_reading_order(areas: [Rect]) -> Bool {
  every later in 0..areas.size {
    every earlier in 0..later { comes_before(areas[earlier], areas[later].x, areas[later].y) }
  }
}

spec fn comes_before(area: Rect, x: Int, y: Int) -> Bool {
  area.y < y or (area.y == y and area.x < x)
}

// Whether two pictures of one size differ in any of a block's samples.
pub spec fn Block.differs(self, before: Picture, after: Picture) -> Bool {
  opaque

  any spot: Spot {
    before.has(spot) and @has(spot) and before.at(spot) != after.at(spot)
  }
}

// Whether a block is waiting to be taken.
pub spec fn Canvas.is_flagged(self, block: Block) -> Bool {
  cell(@changed, padded_blocks(@picture.width()), block.column, block.row) != 0
}

// Whether the blocks that have been flagged since an earlier state are just those that differ.
pub spec fn Canvas.has_noted_since(self, earlier: Canvas) -> Bool {
  @area() == earlier.area() and every block: Block {
    if block.is_in(@picture) {
      @is_flagged(block) == (earlier.is_flagged(block) or block.differs(earlier.picture, @picture))
    }
  }
}

// Two drawings in a row flag just the blocks that differ, as long as no sample is changed by both.
pub proof fn notes_add_up(first: Canvas, second: Canvas, third: Canvas) {
  require second.has_noted_since(first), third.has_noted_since(second)
  require every spot: Spot {
    if first.picture.has(spot) {
      first.picture.at(spot) == second.picture.at(spot)
        or second.picture.at(spot) == third.picture.at(spot)
    }
  }

  claim third.has_noted_since(first)

  prove every block: Block {
    block.differs(first.picture, third.picture)
      == (block.differs(first.picture, second.picture)
        or block.differs(second.picture, third.picture))
  }
}

// How many blocks are looked at together. A row of blocks is padded to a multiple of this.
const blocks_per_mask = 16

fn padded_blocks(width: Coordinate) -> Stride {
  width.ceil_div(block_size).round_up(blocks_per_mask)
}

// Every block starts out as changed, since nobody has seen it yet.
pub fn Canvas.new(width: EvenSide, height: EvenSide, color: Color) -> Canvas {
  claim result.area() == Rect { x: 0, y: 0, width, height }
  claim every spot: Spot {
    if result.picture.has(spot) { result.picture.at(spot) == color.sample(spot.channel) }
  }

  claim every block: Block {
    if block.is_in(result.picture) { result.is_flagged(block) }
  }

  (columns, rows) = (padded_blocks(width), height.ceil_div(block_size))
  changed = List.filled_by(rows * columns, at => u8(Int(at % columns * block_size < width)))
  prove every row in 0..rows {
    every column in 0..columns {
      (cell(changed, columns, column, row) != 0) == (column * block_size < width)
    }
  }

  Canvas { picture: Picture.filled(width, height, color), changed }
}

pub type Cores = one | several

// Draws with a brush that stays in the rows from `top` to `bottom`. Stripes share no sample and no
// block, so the result is the same on any number of cores.
internal fn Canvas.draw<B: Brush>(
  edit self,
  top: Coordinate,
  bottom: Coordinate,
  cores: Cores,
  brush: B,
) {
  require top < bottom <= @picture.height()
  proved require brush.fits(@picture.width())
  proved require every spot: Spot {
    if brush.sample(spot) is not none { top <= spot.y * spot.channel.step < bottom }
  }

  claim @has_noted_since(old self)
  claim every spot: Spot {
    if @picture.has(spot) {
      @picture.at(spot) == (brush.sample(spot) else (old @picture).at(spot))
    }
  }

  (width, height) = (@picture.width(), @picture.height())
  (first, end) = (top / stripe_height, bottom.ceil_div(stripe_height))
  original: ProofOnly<Picture> = proof_only(@picture)
  edit flags = @changed[first * stripe_blocks * padded_blocks(width)..]
  @picture.edit_samples((edit luma, edit blue, edit red) => {
    draw_stripes(
      first,
      end - first,
      width,
      height,
      cores,
      edit luma,
      edit blue,
      edit red,
      edit flags,
      original,
      brush,
    )
  })

  proof plane_is_drawn(brush, original, @picture, :luma, first, end - first)
  proof plane_is_drawn(brush, original, @picture, :blue, first, end - first)
  proof plane_is_drawn(brush, original, @picture, :red, first, end - first)
  proof flags_are_exact(brush, original, @picture, old @changed, @changed, first, end - first)
}

// The samples are the whole picture's, and the flags start with those of the `first` stripe.
fn draw_stripes<B: Brush>(
  first: Coordinate,
  count: Coordinate,
  width: Coordinate,
  height: Coordinate,
  cores: Cores,
  edit all_luma: [u8],
  edit all_blue: [u8],
  edit all_red: [u8],
  edit flags: [u8],
  original: ProofOnly<Picture>,
  brush: B,
) {
  proved require width == original.width(), height == original.height(), brush.fits(width)
  proved require has_stripes(original, first, count)
  proved require all_luma == original.luma.samples
  proved require all_blue == original.blue.samples and all_red == original.red.samples
  proved require flags.size
    == (height.ceil_div(block_size) - first * stripe_blocks) * padded_blocks(width)

  spec luma_start = first * stripe_size(original, :luma)
  spec color_start = first * stripe_size(original, :blue)
  claim is_same_up_to(old all_luma, all_luma, luma_start)
  claim is_same_up_to(old all_blue, all_blue, color_start)
    and is_same_up_to(old all_red, all_red, color_start)
  claim has_drawn(brush, original, first, count, old flags, Buffers {
    luma: rest_of(all_luma, luma_start),
    blue: rest_of(all_blue, color_start),
    red: rest_of(all_red, color_start),
    flags,
  })

  (luma_size, color_size) = (stripe_height * width, stripe_height / 2 * (width / 2))
  edit luma = all_luma[first * luma_size..]
  edit blue = all_blue[first * color_size..]
  edit red = all_red[first * color_size..]
  flag_count = stripe_blocks * padded_blocks(width)

  // A small drawing isn't worth waking the other cores for, so there are two loops, whose bodies
  // have to stay the same. They can't share one, since a parallel loop has to cut its own chunks
  // out of what it edits, and only std can pass on a closure that does that.
  if cores == :several {
    parallel.each_index(count, at => {
      invariant has_drawn(brush, original, first, at, old flags, Buffers { luma, blue, red, flags })

      spec before = Buffers { luma, blue, red, flags }
      proof stripe_is_ready(original, first, count, at, flags.size)
      draw_stripe(
        stripe_area(first + at, width, height),
        edit luma.chunk_up_to(at, luma_size),
        edit blue.chunk_up_to(at, color_size),
        edit red.chunk_up_to(at, color_size),
        edit flags.chunk_up_to(at, flag_count),
        original,
        brush,
      )
      proof one_more_stripe(brush, original, first, at, old flags, before, Buffers {
        luma,
        blue,
        red,
        flags,
      })
    })
  } else {
    for at in 0..count {
      invariant has_drawn(brush, original, first, at, old flags, Buffers { luma, blue, red, flags })

      spec before = Buffers { luma, blue, red, flags }
      proof stripe_is_ready(original, first, count, at, flags.size)
      draw_stripe(
        stripe_area(first + at, width, height),
        edit luma.chunk_up_to(at, luma_size),
        edit blue.chunk_up_to(at, color_size),
        edit red.chunk_up_to(at, color_size),
        edit flags.chunk_up_to(at, flag_count),
        original,
        brush,
      )
      proof one_more_stripe(brush, original, first, at, old flags, before, Buffers {
        luma,
        blue,
        red,
        flags,
      })
    }
  }
}

fn stripe_area(stripe: Size, width: Coordinate, height: Coordinate) -> Rect {
  require stripe * stripe_height < height

  y = stripe * stripe_height
  Rect { x: 0, y, width, height: min(stripe_height, height - y) }
}

fn draw_stripe<B: Brush>(
  area: Rect,
  edit luma: [u8],
  edit blue: [u8],
  edit red: [u8],
  edit flags: [u8],
  original: ProofOnly<Picture>,
  brush: B,
) {
  proved require is_stripe(area, original),
    brush.fits(area.width),
    flags.size == flag_count_of(area)
  proved require luma.size == area.width * area.height
  proved require blue.size == area.width / 2 * (area.height / 2) and red.size == blue.size

  claim if is_untouched(original, :luma, area, old luma)
      and is_untouched(original, :blue, area, old blue)
      and is_untouched(original, :red, area, old red) {
    is_drawn(brush, original, :luma, area, luma)
      and is_drawn(brush, original, :blue, area, blue)
      and is_drawn(brush, original, :red, area, red)
      and are_flagged(brush, original, area, old flags, flags)
  }

  draw_channel(:luma, area, edit luma, edit flags, original, brush)
  draw_channel(:blue, area, edit blue, edit flags, original, brush)
  draw_channel(:red, area, edit red, edit flags, original, brush)
}

fn draw_channel<B: Brush>(
  channel: Channel,
  area: Rect,
  edit samples: [u8],
  edit flags: [u8],
  original: ProofOnly<Picture>,
  brush: B,
) {
  spec columns = padded_blocks(area.width)
  proved require is_stripe(area, original),
    brush.fits(area.width),
    flags.size == flag_count_of(area)
  proved require samples.size
    == area.in_samples(channel.step).width * area.in_samples(channel.step).height

  spec starts_untouched = is_untouched(original, channel, area, old samples)
  claim if starts_untouched { is_drawn(brush, original, channel, area, samples) }
  claim not starts_untouched or every row in 0..area.height.ceil_div(block_size) {
    every column in 0..columns {
      (cell(flags, columns, column, row) != 0)
        == (cell(old flags, columns, column, row) != 0
          or alters(brush, original, channel, Block { column, row: area.y / block_size + row }))
    }
  }

  part = area.in_samples(channel.step)
  var pen = Pen(channel, part, padded_blocks(area.width), proof_only(samples))
  proof new_pen_is_fresh(pen, samples)
  brush.paint(edit pen, edit samples)
  prove not starts_untouched or every row in 0..area.height.ceil_div(block_size) {
    every column in 0..columns {
      pen.has_changed(samples, column, row)
        == alters(brush, original, channel, Block { column, row: area.y / block_size + row })
    }
  }

  pen.flag_blocks(proof_only(samples), padded_blocks(area.width), edit flags)
}

// An area of one color.
data Fill { area: Rect, color: Color }

Fill is Brush {
  spec fn fits(self, width: Int) -> Bool {
    @area.is_even() and @area.width >= 2 and @area.right() <= width and @area.bottom() <= max_side
  }

  spec fn sample(self, spot: Spot) -> u8? {
    if spot.is_in(@area) { @color.sample(spot.channel) } else { none }
  }

  fn paint(self, edit pen: Pen, edit samples: [u8]) {
    part = @area.in_samples(pen.channel.step)
    row = List.filled(part.width, @color.sample(pen.channel))
    var y = max(part.y, pen.area.y)
    while y < min(part.bottom(), pen.area.bottom()) {
      invariant pen.follows(old pen) and pen.has_noted(samples) and y >= max(part.y, pen.area.y)
      invariant every line in pen.area.y..pen.area.bottom() {
        every x in 0..pen.area.width {
          pen.at(samples, x, line)
            == if line < y and part.has(x, line) {
              @color.sample(pen.channel)
            } else {
              pen.was(x, line)
            }
        }
      }

      band = pen.band_at(part, y)
      pen.write(edit samples, band, row, 0)
      y = band.bottom()
    }
  }
}

pub fn Canvas.fill(edit self, area: Rect, color: Color) {
  require area.is_even(), area.right() <= @picture.width(), area.bottom() <= @picture.height()

  claim @has_noted_since(old self)
  claim every spot: Spot {
    if @picture.has(spot) {
      @picture.at(spot)
        == if spot.is_in(area) { color.sample(spot.channel) } else { (old @picture).at(spot) }
    }
  }

  if area.width == 0 or area.height == 0 { return }
  @draw(area.y, area.bottom(), :one, Fill { area, color })
}

// Returns the blocks that have changed since the last call, in reading order. Those at the right
// and the bottom are cut off where the picture ends.
pub simd fn Canvas.take_changed_blocks(edit self) -> List<Rect> {
  claim identical(@picture, old @picture)
  claim every block: Block {
    if block.is_in(@picture) { not @is_flagged(block) }
  }

  claim is_in_reading_order(result)
  claim every area in result {
    block_of(area).area_in(@picture) == area and (old self).is_flagged(block_of(area))
  }

  claim every block: Block {
    if block.is_in(@picture) and (old self).is_flagged(block) {
      any area in result { block_of(area) == block }
    }
  }

  (width, height) = (@picture.width(), @picture.height())
  var count = 0
  for flag in @changed { count += flag }

  var blocks = List<Rect>()
  if count == 0 { return blocks }

  blocks.reserve_exact(count)
  for row in 0..height.ceil_div(block_size) {
    // The flagged blocks of the rows above have been listed.
    invariant @has_listed(blocks, 0, row)

    y = row * block_size
    flags = @changed.chunk(row, padded_blocks(width))
    for number in 0..flags.size / blocks_per_mask {
      first = number * blocks_per_mask
      some_flags = flags[first..first + blocks_per_mask]
      var mask = u64(masks.bitmask_x16(k => some_flags[k] != 0))

      spec var next = 0
      while mask != 0 {
        invariant 0 <= next <= blocks_per_mask and @has_listed(blocks, first + next, row)
        invariant every k in 0..64 {
          has_bit(mask, k) == (next <= k < blocks_per_mask and some_flags[k] != 0)
        }

        spec before = blocks
        spec found = masks.first_set_bit(mask)
        proof skip_blocks(self, blocks, first + next, first + found, row)
        prove @is_flagged(Block { column: first + found, row })
        x = (first + masks.first_set_bit(mask)) * block_size
        blocks.push(Rect {
          x,
          y,
          width: min(block_size, width - x),
          height: min(block_size, height - y),
        })

        proof one_more_block(self, before, blocks, Block { column: first + found, row })
        spec next = found + 1
        mask = masks.clear_first_set_bit(mask)
      }

      proof skip_blocks(self, blocks, first + next, first + blocks_per_mask, row)
    }

    proof next_row(self, blocks, row)
  }

  @changed.fill(0)
  blocks
}
