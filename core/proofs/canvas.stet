// Why the stripes that are drawn add up to the whole picture.

part of canvas

spec fn is_stripe(area: Rect, picture: Picture) -> Bool {
  area.is_even()
    and area.x == 0
    and area.width == picture.width()
    and picture.height() % 2 == 0
    and area.y % stripe_height == 0
    and area.y < picture.height()
    and area.height == min(stripe_height, picture.height() - area.y)
}

spec fn flag_count_of(area: Rect) -> Int {
  area.height.ceil_div(block_size) * padded_blocks(area.width)
}

// Whether these are a stripe's samples in one channel, as the original has them.
spec fn is_untouched(original: Picture, channel: Channel, area: Rect, samples: [u8]) -> Bool {
  opaque

  if not area.is_even() { return false }
  part = area.in_samples(channel.step)
  every y in part.y..part.bottom() {
    every x in 0..part.width {
      cell(samples, part.width, x, y - part.y) == original.plane(channel).at(x, y)
    }
  }
}

// The same, with the brush's samples in place of the original's.
spec fn is_drawn<B: Brush>(
  brush: B,
  original: Picture,
  channel: Channel,
  area: Rect,
  samples: [u8],
) -> Bool {
  opaque

  if not area.is_even() { return false }
  part = area.in_samples(channel.step)
  every y in part.y..part.bottom() {
    every x in 0..part.width {
      cell(samples, part.width, x, y - part.y)
        == (brush.sample(Spot { channel, x, y }) else original.plane(channel).at(x, y))
    }
  }
}

// Whether a brush changes one channel of a block.
spec fn alters<B: Brush>(brush: B, original: Picture, channel: Channel, block: Block) -> Bool {
  opaque

  plane = original.plane(channel)
  any y in 0..plane.height {
    any x in 0..plane.width {
      block.has(Spot { channel, x, y })
        and (brush.sample(Spot { channel, x, y }) else plane.at(x, y)) != plane.at(x, y)
    }
  }
}

spec fn alters_any<B: Brush>(brush: B, original: Picture, block: Block) -> Bool {
  alters(brush, original, :luma, block)
    or alters(brush, original, :blue, block)
    or alters(brush, original, :red, block)
}

// Whether a stripe's flags have been set for the blocks that a brush changes.
spec fn are_flagged<B: Brush>(
  brush: B,
  original: Picture,
  area: Rect,
  before: [u8],
  after: [u8],
) -> Bool {
  opaque

  columns = padded_blocks(area.width)
  every row in 0..area.height.ceil_div(block_size) {
    every column in 0..columns {
      (cell(after, columns, column, row) != 0)
        == (cell(before, columns, column, row) != 0
          or alters_any(brush, original, Block { column, row: area.y / block_size + row }))
    }
  }
}

spec fn has_stripes(picture: Picture, first: Int, count: Int) -> Bool {
  picture.is_packed()
    and picture.width() % 2 == 0
    and picture.height() % 2 == 0
    and first >= 0
    and count >= 1
    and (first + count - 1) * stripe_height < picture.height()
}

spec fn stripe_of(picture: Picture, stripe: Int) -> Rect {
  y = max(0, min(stripe * stripe_height, picture.height()))
  Rect { x: 0, y, width: picture.width(), height: min(stripe_height, picture.height() - y) }
}

// How many samples a whole stripe has in one channel.
spec fn stripe_size(picture: Picture, channel: Channel) -> Int {
  if channel == :luma {
    stripe_height * picture.width()
  } else {
    stripe_height / 2 * (picture.width() / 2)
  }
}

spec fn slice_of(bytes: [u8], start: Int, end: Int) -> [u8] {
  bytes[max(0, min(start, bytes.size))..max(0, min(max(start, end), bytes.size))]
}

spec fn rest_of(bytes: [u8], start: Int) -> [u8] { slice_of(bytes, start, bytes.size) }

spec fn chunk_of(bytes: [u8], at: Int, size: Int) -> [u8] {
  slice_of(bytes, at * size, at * size + size)
}

spec fn samples_from(picture: Picture, channel: Channel, first: Int) -> [u8] {
  rest_of(picture.plane(channel).samples, first * stripe_size(picture, channel))
}

// Whether a stripe's chunks are there, and have the original's samples.
spec fn is_ready(original: Picture, first: Int, at: Int, flag_count: Int) -> Bool {
  (area, size) = (stripe_of(original, first + at), stripe_blocks * padded_blocks(original.width()))
  is_stripe(area, original)
    and min(size, flag_count - at * size) == flag_count_of(area)
    and at <= flag_count
    and has_chunk(original, :luma, first, at)
    and has_chunk(original, :blue, first, at)
    and has_chunk(original, :red, first, at)
}

spec fn has_chunk(original: Picture, channel: Channel, first: Int, at: Int) -> Bool {
  (samples, size) = (samples_from(original, channel, first), stripe_size(original, channel))
  area = stripe_of(original, first + at)
  at <= at * size <= samples.size
    and chunk_of(samples, at, size).size == area.width / channel.step * (area.height / channel.step)
    and is_untouched(original, channel, area, chunk_of(samples, at, size))
}

proof fn stripe_is_ready(original: Picture, first: Int, count: Int, at: Int, flag_count: Int) {
  require has_stripes(original, first, count), 0 <= at < count
  require flag_count
    == (original.height().ceil_div(block_size) - first * stripe_blocks)
      * padded_blocks(original.width())

  claim is_ready(original, first, at, flag_count)

  chunk_is_untouched(original, :blue, first, at)
  chunk_is_untouched(original, :red, first, at)
  (columns, rows) = (
    padded_blocks(original.width()),
    original.height().ceil_div(block_size) - (first + at) * stripe_blocks,
  )
  prove min(stripe_blocks * columns, rows * columns) == min(stripe_blocks, rows) * columns
}

// A stripe's chunk of a picture's samples has that stripe's rows.
proof fn chunk_is_untouched(picture: Picture, channel: Channel, first: Int, at: Int) {
  require has_stripes(picture, first, at + 1)

  claim has_chunk(picture, channel, first, at)

  (plane, area) = (picture.plane(channel), stripe_of(picture, first + at).in_samples(channel.step))
  (samples, size) = (samples_from(picture, channel, first), stripe_size(picture, channel))
  rows = if channel == :luma { stripe_height } else { stripe_height / 2 }
  prove size == rows * plane.width and area.y == (first + at) * rows and area.width == plane.width

  prove plane.stride == plane.width and plane.samples.size == plane.height * plane.width

  prove area.y < plane.height and area.height == min(rows, plane.height - area.y)

  rows_are_cells(plane.samples, plane.width, plane.height, first * size, at, size, rows, area.y)
}

// The cells of a chunk of whole rows, whose first row is `top`.
proof fn rows_are_cells(
  bytes: [u8],
  width: Int,
  height: Int,
  start: Int,
  at: Int,
  size: Int,
  rows: Int,
  top: Int,
) {
  require width >= 1, rows >= 1, start >= 0, at >= 0, 0 <= top < height
  require bytes.size == height * width, size == rows * width, start + at * size == top * width

  spec chunk = chunk_of(rest_of(bytes, start), at, size)
  claim at <= at * size and start + at * size < bytes.size
  claim chunk.size == min(rows, height - top) * width
  claim every y in top..min(top + rows, height) {
    every x in 0..width { cell(chunk, width, x, y - top) == cell(bytes, width, x, y) }
  }
}

// Whether the `count` stripes from the `first` on are drawn in one channel, and the later ones not.
spec fn are_drawn<B: Brush>(
  brush: B,
  original: Picture,
  channel: Channel,
  first: Int,
  count: Int,
  samples: [u8],
) -> Bool {
  (before, size) = (samples_from(original, channel, first), stripe_size(original, channel))
  is_same_from(before, samples, count * size) and every at in 0..count {
    is_drawn(brush, original, channel, stripe_of(original, first + at), chunk_of(samples, at, size))
  }
}

spec fn are_all_flagged<B: Brush>(
  brush: B,
  original: Picture,
  first: Int,
  count: Int,
  before: [u8],
  after: [u8],
) -> Bool {
  size = stripe_blocks * padded_blocks(original.width())
  is_same_from(before, after, count * size) and every at in 0..count {
    are_flagged(
      brush,
      original,
      stripe_of(original, first + at),
      chunk_of(before, at, size),
      chunk_of(after, at, size),
    )
  }
}

spec data Buffers { luma: List<u8>, blue: List<u8>, red: List<u8>, flags: List<u8> }

spec fn has_drawn<B: Brush>(
  brush: B,
  original: Picture,
  first: Int,
  count: Int,
  flags: [u8],
  now: Buffers,
) -> Bool {
  opaque

  are_drawn(brush, original, :luma, first, count, now.luma)
    and are_drawn(brush, original, :blue, first, count, now.blue)
    and are_drawn(brush, original, :red, first, count, now.red)
    and are_all_flagged(brush, original, first, count, flags, now.flags)
}

proof fn one_more_stripe<B: Brush>(
  brush: B,
  original: Picture,
  first: Int,
  at: Int,
  flags: [u8],
  before: Buffers,
  after: Buffers,
) {
  spec area = stripe_of(original, first + at)
  spec (luma, color) = (stripe_size(original, :luma), stripe_size(original, :blue))
  spec size = stripe_blocks * padded_blocks(original.width())

  require has_stripes(original, first, at + 1)
  require differs_in_chunk(before.luma, after.luma, at, luma),
    differs_in_chunk(before.flags, after.flags, at, size)
  require differs_in_chunk(before.blue, after.blue, at, color),
    differs_in_chunk(before.red, after.red, at, color)
  require if is_untouched(original, :luma, area, chunk_of(before.luma, at, luma))
      and is_untouched(original, :blue, area, chunk_of(before.blue, at, color))
      and is_untouched(original, :red, area, chunk_of(before.red, at, color)) {
    is_drawn(brush, original, :luma, area, chunk_of(after.luma, at, luma))
      and is_drawn(brush, original, :blue, area, chunk_of(after.blue, at, color))
      and is_drawn(brush, original, :red, area, chunk_of(after.red, at, color))
      and are_flagged(
        brush,
        original,
        area,
        chunk_of(before.flags, at, size),
        chunk_of(after.flags, at, size),
      )
  }

  claim if has_drawn(brush, original, first, at, flags, before) {
    has_drawn(brush, original, first, at + 1, flags, after)
  }

  if has_drawn(brush, original, first, at, flags, before) {
    one_more_chunk(samples_from(original, :luma, first), before.luma, after.luma, at, luma)
    one_more_chunk(samples_from(original, :blue, first), before.blue, after.blue, at, color)
    one_more_chunk(samples_from(original, :red, first), before.red, after.red, at, color)
    one_more_chunk(flags, before.flags, after.flags, at, size)
    chunk_is_untouched(original, :luma, first, at)
    chunk_is_untouched(original, :blue, first, at)
    chunk_is_untouched(original, :red, first, at)
  }
}

spec fn differs_in_chunk(before: [u8], after: [u8], at: Int, size: Int) -> Bool {
  is_same_up_to(before, after, at * size) and is_same_from(before, after, at * size + size)
}

proof fn one_more_chunk(original: [u8], before: [u8], after: [u8], at: Int, size: Int) {
  require at >= 0,
    size >= 0,
    is_same_from(original, before, at * size),
    differs_in_chunk(before, after, at, size)

  claim identical(chunk_of(before, at, size), chunk_of(original, at, size))
  claim every earlier in 0..at {
    identical(chunk_of(after, earlier, size), chunk_of(before, earlier, size))
  }

  claim is_same_from(original, after, (at + 1) * size)
}

spec fn is_same_from(before: [u8], after: [u8], start: Int) -> Bool {
  before.size == after.size and every at in max(0, start)..after.size { after[at] == before[at] }
}

spec fn is_same_up_to(before: [u8], after: [u8], end: Int) -> Bool {
  before.size == after.size and every at in 0..min(end, after.size) { after[at] == before[at] }
}

spec fn stays_in<B: Brush>(brush: B, first: Int, count: Int) -> Bool {
  every spot: Spot {
    if brush.sample(spot) is not none {
      first * stripe_height <= spot.y * spot.channel.step < (first + count) * stripe_height
    }
  }
}

proof fn plane_is_drawn<B: Brush>(
  brush: B,
  original: Picture,
  drawn: Picture,
  channel: Channel,
  first: Int,
  count: Int,
) {
  spec (before, after) = (original.plane(channel), drawn.plane(channel))

  require has_stripes(original, first, count), stays_in(brush, first, count)
  require drawn.is_packed(), drawn.width() == original.width(), drawn.height() == original.height()
  require is_same_up_to(before.samples, after.samples, first * stripe_size(original, channel))
  require are_drawn(brush, original, channel, first, count, samples_from(drawn, channel, first))

  claim every y in 0..before.height {
    every x in 0..before.width {
      after.at(x, y) == (brush.sample(Spot { channel, x, y }) else before.at(x, y))
    }
  } by {
    sample_is_drawn(brush, original, drawn, channel, first, count, x, y)
  }
}

proof fn sample_is_drawn<B: Brush>(
  brush: B,
  original: Picture,
  drawn: Picture,
  channel: Channel,
  first: Int,
  count: Int,
  x: Int,
  y: Int,
) {
  spec (before, after) = (original.plane(channel), drawn.plane(channel))

  require has_stripes(original, first, count), stays_in(brush, first, count)
  require drawn.is_packed(), drawn.width() == original.width(), drawn.height() == original.height()
  require is_same_up_to(before.samples, after.samples, first * stripe_size(original, channel))
  require are_drawn(brush, original, channel, first, count, samples_from(drawn, channel, first))
  require 0 <= x < before.width, 0 <= y < before.height

  claim after.at(x, y) == (brush.sample(Spot { channel, x, y }) else before.at(x, y))

  (size, at) = (stripe_size(original, channel), y * channel.step / stripe_height - first)
  index = y * before.width + x
  prove before.stride == before.width
    and after.stride == before.width
    and index < before.samples.size

  prove (first + at) * size <= index < (first + at + 1) * size
  if at < 0 {
    prove index < first * size
  } else if at >= count {
    prove index >= first * size + count * size
    prove samples_from(drawn, channel, first)[index - first * size]
      == samples_from(original, channel, first)[index - first * size]
  } else {
    chunk_is_untouched(drawn, channel, first, at)
    area = stripe_of(original, first + at)
    prove area.in_samples(channel.step).has(x, y)
    prove is_drawn(
      brush,
      original,
      channel,
      area,
      chunk_of(samples_from(drawn, channel, first), at, size),
    )
  }
}

proof fn flags_are_exact<B: Brush>(
  brush: B,
  original: Picture,
  drawn: Picture,
  before: [u8],
  after: [u8],
  first: Int,
  count: Int,
) {
  spec (columns, rows) = (padded_blocks(original.width()), original.height().ceil_div(block_size))
  spec start = first * stripe_blocks * columns

  require has_stripes(original, first, count), stays_in(brush, first, count)
  require before.size == rows * columns, is_same_up_to(before, after, start)
  require are_all_flagged(
    brush,
    original,
    first,
    count,
    rest_of(before, start),
    rest_of(after, start),
  )
  require every spot: Spot {
    if original.has(spot) {
      drawn.at(spot) == (brush.sample(spot) else original.at(spot))
    }
  }

  claim every row in 0..rows {
    every column in 0..columns {
      (cell(after, columns, column, row) != 0)
        == (cell(before, columns, column, row) != 0
          or Block { column, row }.differs(original, drawn))
    }
  } by {
    altered_block_differs(brush, original, drawn, Block { column, row })
    (at, size, index) =
      (row / stripe_blocks - first, stripe_blocks * columns, row * columns + column)
    if at < 0 {
      prove index < start
      prove not Block { column, row }.differs(original, drawn)
    } else if at >= count {
      prove index >= start + count * size
      prove rest_of(before, start)[index - start] == rest_of(after, start)[index - start]
      prove not Block { column, row }.differs(original, drawn)
    } else {
      top = (first + at) * stripe_blocks
      rows_are_cells(before, columns, rows, start, at, size, stripe_blocks, top)
      rows_are_cells(after, columns, rows, start, at, size, stripe_blocks, top)
      prove row - top < stripe_of(original, first + at).height.ceil_div(block_size)
    }
  }

  claim every row in 0..rows {
    every column in original.width().ceil_div(block_size)..columns {
      not Block { column, row }.differs(original, drawn)
    }
  }
}

proof fn altered_block_differs<B: Brush>(
  brush: B,
  original: Picture,
  drawn: Picture,
  block: Block,
) {
  require every spot: Spot {
    if original.has(spot) {
      drawn.at(spot) == (brush.sample(spot) else original.at(spot))
    }
  }

  claim alters_any(brush, original, block) == block.differs(original, drawn)
}

// Whether these are the flagged blocks that come before a column of a row.
spec fn Canvas.has_listed(self, areas: [Rect], column: Int, row: Int) -> Bool {
  opaque

  is_in_reading_order(areas)
    and (every area in areas {
      block_of(area).area_in(@picture) == area
        and @is_flagged(block_of(area))
        and comes_before(area, 16 * column, 16 * row)
    })
    and every block: Block {
      if block.is_in(@picture)
          and @is_flagged(block)
          and (block.row < row or (block.row == row and block.column < column)) {
        any area in areas { block_of(area) == block }
      }
    }
}

proof fn skip_blocks(canvas: Canvas, areas: [Rect], from: Int, to: Int, row: Int) {
  require canvas.has_listed(areas, from, row), from <= to
  require every column in from..to { not canvas.is_flagged(Block { column, row }) }

  claim canvas.has_listed(areas, to, row)
}

proof fn one_more_block(canvas: Canvas, before: [Rect], after: [Rect], block: Block) {
  require canvas.has_listed(before, block.column, block.row), canvas.is_flagged(block)
  require block.area_in(canvas.picture) is some(area) and after == before + [area]

  claim canvas.has_listed(after, block.column + 1, block.row)
}

proof fn next_row(canvas: Canvas, areas: [Rect], row: Int) {
  require canvas.has_listed(areas, padded_blocks(canvas.picture.width()), row)

  claim canvas.has_listed(areas, 0, row + 1)
}
