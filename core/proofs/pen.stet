// Why a pen's notes are exact.

part of pen

// Whether two buffers differ in one column of their first rows.
spec fn differs_above(a: [u8], a_stride: Int, b: [u8], b_stride: Int, x: Int, height: Int) -> Bool {
  decreases max(height, 0)

  claim result == any y in 0..height { cell(a, a_stride, x, y) != cell(b, b_stride, x, y) }

  height > 0
    and (cell(a, a_stride, x, height - 1) != cell(b, b_stride, x, height - 1)
      or differs_above(a, a_stride, b, b_stride, x, height - 1))
}

// Whether the source's rows have been copied over a buffer's, and what's between those left alone.
spec fn is_copied(
  source: [u8],
  source_stride: Int,
  before: [u8],
  after: [u8],
  stride: Int,
  width: Int,
  height: Int,
) -> Bool {
  every y in 0..height {
    every x in 0..stride {
      cell(after, stride, x, y)
        == if x < width { cell(source, source_stride, x, y) } else { cell(before, stride, x, y) }
    }
  }
}

// Whether a mark has been added for each column in which the source and the target differ.
spec fn is_compared(
  source: [u8],
  source_stride: Int,
  target: [u8],
  target_stride: Int,
  height: Int,
  before: [u8],
  after: [u8],
) -> Bool {
  before.size == after.size and every x, mark in after {
    (mark != 0)
      == (before[x] != 0 or differs_above(source, source_stride, target, target_stride, x, height))
  }
}

proof fn patch_lands(
  before: [u8],
  after: [u8],
  width: Int,
  band: Rect,
  rows: [u8],
  stride: Stride,
) {
  spec (start, size) = (band.y * width + band.x, (band.height - 1) * width + band.width)

  require band.width >= 1, band.height >= 1, band.right() <= width
  require before.size == after.size, start + size <= before.size
  require rows.size >= (band.height - 1) * stride + band.width
  require is_copied(
    rows[..(band.height - 1) * stride + band.width],
    stride,
    before[start..][..size],
    after[start..][..size],
    width,
    band.width,
    band.height,
  )
  require every at in 0..before.size { start <= at < start + size or after[at] == before[at] }

  claim every y in 0..max_side {
    every x in 0..width {
      cell(after, width, x, y)
        == if band.has(x, y) {
          cell(rows, stride, x - band.x, y - band.y)
        } else {
          cell(before, width, x, y)
        }
    }
  } by {
    (old_part, new_part) = (before[start..][..size], after[start..][..size])
    if start <= y * width + x < start + size {
      (across, down) = if x >= band.x {
        (x - band.x, y - band.y)
      } else {
        (x - band.x + width, y - band.y - 1)
      }

      prove cell(after, width, x, y) == cell(new_part, width, across, down)
    }
  }
}

proof fn marks_land(
  before: [u8],
  after: [u8],
  marks_stride: Int,
  band: Rect,
  block_row: Int,
  samples: [u8],
  width: Int,
  rows: [u8],
  stride: Stride,
) {
  spec (start, size) = (band.y * width + band.x, (band.height - 1) * width + band.width)
  spec first = block_row * marks_stride + band.x

  require band.width >= 1,
    band.height >= 1,
    band.right() <= width <= marks_stride,
    start + size <= samples.size
  require 0 <= block_row < stripe_blocks,
    before.size == after.size,
    before.size == stripe_blocks * marks_stride
  require rows.size >= (band.height - 1) * stride + band.width
  require is_compared(
    rows[..(band.height - 1) * stride + band.width],
    stride,
    samples[start..][..size],
    width,
    band.height,
    before[first..][..band.width],
    after[first..][..band.width],
  )
  require every at in 0..before.size { first <= at < first + band.width or after[at] == before[at] }

  claim every row in 0..stripe_blocks {
    every x in 0..marks_stride {
      (cell(after, marks_stride, x, row) != 0)
        == (cell(before, marks_stride, x, row) != 0
          or (row == block_row and band.x <= x < band.right() and any y in band.y..band.bottom() {
            cell(rows, stride, x - band.x, y - band.y) != cell(samples, width, x, y)
          }))
    }
  } by {
    if row == block_row and band.x <= x < band.right() {
      prove cell(after, marks_stride, x, row) == after[first..][..band.width][x - band.x]
    }
  }
}

proof fn notes_stay_exact(earlier: Pen, pen: Pen, before: [u8], after: [u8], band: Rect) {
  require pen.follows(earlier), earlier.has_noted(before), pen.area.contains(band)
  require 1 <= band.height <= band_height - band.y % band_height
  require every y in pen.area.y..pen.area.bottom() {
    every x in 0..pen.area.width {
      pen.at(before, x, y) == if band.has(x, y) { pen.was(x, y) } else { pen.at(after, x, y) }
    }
  }

  require every row in 0..stripe_blocks {
    every x in 0..pen.changes_stride {
      pen.has_mark(x, row)
        == (earlier.has_mark(x, row)
          or (row == pen.block_row(band.y)
            and band.x <= x < band.right()
            and any y in band.y..band.bottom() { pen.at(after, x, y) != pen.at(before, x, y) }))
    }
  }

  claim pen.has_noted(after)

  prove every y in band.y..band.bottom() { pen.block_row(y) == pen.block_row(band.y) }
  prove every y in pen.area.y..pen.area.bottom() { 0 <= pen.block_row(y) < stripe_blocks }
}

// Whether any of the marks of a block is set.
spec fn has_any(marks: [u8], channel: Channel, block: Int) -> Bool {
  if channel == :luma {
    has_any_in(marks, 16 * block, 16 * block + 16)
  } else {
    has_any_in(marks, 8 * block, 8 * block + 8)
  }
}

spec fn has_any_in(marks: [u8], start: Int, end: Int) -> Bool {
  any at in start..end { (marks.get(at) else 0) != 0 }
}

proof fn block_has_marks(pen: Pen, samples: [u8], columns: Int, column: Int, row: Int) {
  require pen.has_noted(samples), pen.changes_stride * pen.channel.step == columns * block_size
  require 0 <= row < stripe_blocks, 0 <= column < columns

  claim has_any(pen.marks(), pen.channel, row * columns + column)
    == pen.has_changed(samples, column, row)

  side = if pen.channel == :luma { 16 } else { 8 }
  start = row * pen.changes_stride
  prove side * (row * columns + column) == start + side * column
  prove every at in start + side * column..start + side * (column + 1) {
    ((pen.marks().get(at) else 0) != 0) == pen.has_mark(at - start, row)
  }

  prove every x in 0..pen.area.width {
    pen.has_mark(x, row) == ((pen.marks().get(start + x) else 0) != 0)
  }
}
