// Writes to one channel of one stripe of the picture, and notices what that changes.

part proofs/pen

import ./buffer { Buffer }
import ./geometry { Coordinate, Rect, Stride, cell, max_side }
import ./picture { Channel, Spot }

// The side of a video encoder's macroblock.
pub const block_size = 16

// The picture is drawn in stripes, each of which is as wide as it is, and this many blocks high.
pub const stripe_blocks = 6
pub const stripe_height = stripe_blocks * block_size

// The most rows that a pen writes at once. It's the height of a block in a color plane.
pub const band_height = 8

// Its area and its arguments count samples, and not pixels.
pub type Pen {
  pub readonly channel: Channel,
  pub readonly area: Rect,
  // The stripe's samples, as they were before this pen wrote to them.
  pub readonly original: ProofOnly<List<u8>>,
  // For each row of blocks, a byte for each column of samples, which isn't 0 if any of those has
  // changed. That keeps blocks, and any branch, out of the loop that writes.
  changes: Buffer<u8>,
  pub readonly changes_stride: Stride,
}
  claim @area.x == 0 and 1 <= @area.width <= @changes_stride
  claim @area.y * @channel.step % stripe_height == 0
    and @area.height * @channel.step <= stripe_height

// Something that can be drawn on a picture, a stripe and a channel at a time.
pub trait Brush {
  // Whether it can be drawn on a picture of this width.
  spec fits(self, width: Int) -> Bool

  // What it puts in a sample, if anything.
  spec sample(self, spot: Spot) -> u8?

  // It's given the stripe's samples, which it has to pass to the pen.
  pure paint(self, edit pen: Pen, edit samples: [u8])
    proved require @fits(pen.area.width * pen.channel.step), pen.is_fresh(samples)
    claim pen.follows(old pen) and pen.has_noted(samples)
    claim every y in pen.area.y..pen.area.bottom() {
      every x in 0..pen.area.width {
        pen.at(samples, x, y) == (@sample(Spot { channel: pen.channel, x, y }) else pen.was(x, y))
      }
    }
}

// A sample of the stripe, by its position in the whole plane.
pub spec fn Pen.at(self, samples: [u8], x: Int, y: Int) -> u8 {
  cell(samples, @area.width, x, y - @area.y)
}

pub spec fn Pen.was(self, x: Int, y: Int) -> u8 { @at(@original, x, y) }

// Whether the pen has noted every sample that's not as it originally was, and no other.
pub spec fn Pen.has_noted(self, samples: [u8]) -> Bool {
  opaque

  (every y in @area.y..@area.bottom() {
    every x in 0..@area.width {
      @at(samples, x, y) == @was(x, y) or @has_mark(x, @block_row(y))
    }
  })
    and every row in 0..stripe_blocks {
      every x in 0..@changes_stride {
        if @has_mark(x, row) {
          x < @area.width and any y in @area.y..@area.bottom() {
            @block_row(y) == row and @at(samples, x, y) != @was(x, y)
          }
        }
      }
    }
}

spec fn Pen.block_row(self, y: Int) -> Int { (y - @area.y) * @channel.step / block_size }

spec fn Pen.has_mark(self, x: Int, row: Int) -> Bool {
  cell(@marks(), @changes_stride, x, row) != 0
}

spec fn Pen.marks(self) -> [u8] { @changes.view(stripe_blocks * @changes_stride) }

// Whether this is the same pen as another, apart from what it has noted.
pub spec fn Pen.follows(self, earlier: Pen) -> Bool {
  @channel == earlier.channel
    and @area == earlier.area
    and identical(@original, earlier.original)
    and @changes_stride == earlier.changes_stride
}

// Whether the pen has written nothing yet.
pub spec fn Pen.is_fresh(self, samples: [u8]) -> Bool {
  @has_noted(samples) and samples == @original and samples.size == @area.width * @area.height
}

// A row of blocks is padded to this many `columns`.
pub inline fn Pen.new(
  channel: Channel,
  area: Rect,
  columns: Stride,
  original: ProofOnly<List<u8>>,
) -> Pen {
  proved require area.x == 0, 1 <= area.width * channel.step <= columns * block_size <= max_side
  proved require area.y * channel.step % stripe_height == 0,
    area.height * channel.step <= stripe_height

  claim result.channel == channel and result.area == area and identical(result.original, original)
  claim result.changes_stride * channel.step == columns * block_size
  claim result.has_no_marks()

  changes_stride = columns * block_size / channel.step
  Pen { channel, area, original, changes: Buffer<u8>.new(0), changes_stride }
}

pub spec fn Pen.has_no_marks(self) -> Bool {
  every mark in @marks() { mark == 0 }
}

pub proof fn new_pen_is_fresh(pen: Pen, samples: [u8]) {
  require pen.has_no_marks(),
    samples == pen.original,
    samples.size == pen.area.width * pen.area.height

  claim pen.is_fresh(samples)
}

// Whether the pen has changed a block. Rows of blocks are counted from the top of the stripe.
pub spec fn Pen.has_changed(self, samples: [u8], column: Int, row: Int) -> Bool {
  any y in @area.y..@area.bottom() {
    any x in 0..@area.width {
      @block_row(y) == row
        and x * @channel.step / block_size == column
        and @at(samples, x, y) != @was(x, y)
    }
  }
}

// Sets the flags of the blocks that have changed, which are in rows of `columns`.
pub fn Pen.flag_blocks(edit self, samples: ProofOnly<List<u8>>, columns: Stride, edit flags: [u8]) {
  proved require @has_noted(samples), @changes_stride * @channel.step == columns * block_size
  proved require flags.size <= stripe_blocks * columns

  claim every row in 0..stripe_blocks {
    every column in 0..columns {
      if row * columns + column < flags.size {
        (cell(flags, columns, column, row) != 0)
          == (cell(old flags, columns, column, row) != 0
            or (old self).has_changed(samples, column, row))
      }
    }
  } by {
    block_has_marks(old self, samples, columns, column, row)
  }

  channel = @channel
  edit changes = @changes.items(stripe_blocks * @changes_stride)
  note_changes(channel, changes[..flags.size * block_size / channel.step], edit flags)
}

simd fn note_changes(channel: Channel, changes: [u8], edit changed: [u8]) {
  require changes.size == changed.size * (block_size / channel.step)

  claim every at, flag in changed {
    (flag != 0) == ((old changed)[at] != 0 or has_any(changes, channel, at))
  }

  if channel == :luma {
    for at, edit flag in changed {
      flag |= u8(Int((changes.load_le64(16 * at) | changes.load_le64(16 * at + 8)) != 0))
    }
  } else {
    for at, edit flag in changed { flag |= u8(Int(changes.load_le64(8 * at) != 0)) }
  }
}

// The highest band of an area that starts at row `y`, and can be written at once.
pub fn Pen.band_at(self, area: Rect, y: Coordinate) -> Rect {
  require y < min(area.bottom(), @area.bottom())

  end = min(min(area.bottom(), @area.bottom()), y.round_down(band_height) + band_height)
  Rect { ..area, y, height: end - y }
}

// A band's rows are too short and far apart for the processor to see them coming.
pub fn Pen.prefetch(self, samples: [u8], band: Rect) {
  start = (band.y - @area.y) * @area.width + band.x
  for y in 0..band.height {
    for x in 0..band.width + 63 by 64 { samples.prefetch(start + y * @area.width + x) }
  }
}

// Copies rows, which start `stride` bytes apart, to a band of the stripe's samples.
pub fn Pen.write(edit self, edit samples: [u8], band: Rect, rows: [u8], stride: Stride) {
  require @area.contains(band),
    band.width >= 1,
    1 <= band.height <= band_height - band.y % band_height
  require samples.size == @area.width * @area.height
  require rows.size >= (band.height - 1) * stride + band.width

  // A sample that was changed and then changed back would still count, so none is written twice.
  proved require @has_noted(samples)
  proved require every y in band.y..band.bottom() {
    every x in band.x..band.right() { @at(samples, x, y) == @was(x, y) }
  }

  claim never panics
  claim @follows(old self) and @has_noted(samples)
  claim every y in @area.y..@area.bottom() {
    every x in 0..@area.width {
      @at(samples, x, y)
        == if band.has(x, y) {
          cell(rows, stride, x - band.x, y - band.y)
        } else {
          @at(old samples, x, y)
        }
    }
  }

  y = band.y - @area.y
  block_row = y * @channel.step / block_size
  edit all_changes = @changes.items(stripe_blocks * @changes_stride)
  edit changes = all_changes[block_row * @changes_stride + band.x..][..band.width]
  edit target = samples[y * @area.width + band.x..][..(band.height - 1) * @area.width + band.width]
  source = rows[..(band.height - 1) * stride + band.width]
  if band.width >= 64 {
    store<64>(source, stride, edit target, @area.width, band.height, edit changes)
  } else if band.width >= 16 {
    store<16>(source, stride, edit target, @area.width, band.height, edit changes)
  } else {
    store<1>(source, stride, edit target, @area.width, band.height, edit changes)
  }

  proof patch_lands(old samples, samples, @area.width, Rect { ..band, y }, rows, stride)
  proof marks_land(
    (old self).marks(),
    @marks(),
    @changes_stride,
    Rect { ..band, y },
    block_row,
    old samples,
    @area.width,
    rows,
    stride,
  )
  proof notes_stay_exact(old self, self, old samples, samples, band)
}

simd fn store<run>(
  source: [u8],
  source_stride: Stride,
  edit target: [u8],
  target_stride: Stride,
  height: Stride,
  edit changes: [u8],
) {
  require changes.size >= run, height >= 1
  require source.size == (height - 1) * source_stride + changes.size
  require target.size == (height - 1) * target_stride + changes.size
  proved require changes.size <= target_stride

  claim is_copied(source, source_stride, old target, target, target_stride, changes.size, height)
  claim is_compared(source, source_stride, old target, target_stride, height, old changes, changes)

  // The last run overlaps the one before it, which is harmless, and faster than a scalar tail.
  for next in 0..changes.size by run {
    invariant every y in 0..height {
      every x in 0..target_stride {
        cell(target, target_stride, x, y)
          == if x < min(next, changes.size) {
            cell(source, source_stride, x, y)
          } else {
            cell(old target, target_stride, x, y)
          }
      }
    }

    invariant every x, change in changes {
      (change != 0)
        == ((old changes)[x] != 0
          or (x < next
            and differs_above(source, source_stride, old target, target_stride, x, height)))
    }

    x = min(next, changes.size - run)
    var differences = [u8(0); run]
    spec before = target
    for y in 0..height {
      invariant every line in 0..height {
        every at in 0..target_stride {
          cell(target, target_stride, at, line)
            == if line < y and x <= at < x + run {
              cell(source, source_stride, at, line)
            } else {
              cell(before, target_stride, at, line)
            }
        }
      }

      invariant every k in 0..run {
        (differences[k] != 0)
          == (x + k >= next
            and differs_above(source, source_stride, old target, target_stride, x + k, y))
      }

      var samples = [u8(0); run]
      for k in 0..run { samples[k] = source[y * source_stride + x + k] }
      prove every k in 0..run {
        target[y * target_stride + x + k] == cell(before, target_stride, x + k, y)
      }

      edit row = target[y * target_stride + x..][..run]
      spec so_far = differences
      for k in 0..run { differences[k] |= row[k] ^ samples[k] }
      prove every k in 0..run {
        (differences[k] != 0) == (so_far[k] != 0 or row[k] != samples[k])
      }

      for k in 0..run { row[k] = samples[k] }
    }

    for k in 0..run { changes[x + k] |= differences[k] }
  }
}
