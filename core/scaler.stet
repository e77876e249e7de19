// Scales a plane, a band of rows at a time.
//
// Blending rows suits vector instructions, and blending the samples within a row doesn't. So a band
// is scaled down the picture, turned on its side, scaled the same way again, and turned back. It's
// small enough to stay in the cache, and each source row is read in order.

import ./filter { Filter }
import ./picture { Plane }

pub const band_height = 32

// How many samples of a row are blended at once.
const run = 64

// The size of the pieces that are transposed in registers.
const piece_width = 32
const piece_height = 16

type Stride = Int where 0 <= it < 1 << 17

// The stages of one band. They only grow, so that a call that has settled allocates nothing here.
pub type Scaler {
  rows: List<u8> = [],
  columns: List<u8> = [],
  scaled_columns: List<u8> = [],
  scaled_rows: List<u8> = [],
  scaled_width: Size = 0,
}

pub fn Scaler.new() -> Scaler { Scaler {} }

// Scales the band of output rows that starts at `top`.
pub fn Scaler.scale_band(edit self, source: Plane, across: Filter, down: Filter, top: Size) {
  height = min(band_height, down.outputs() - top)
  @scaled_width = across.outputs()
  stride = stride_for(across.length)
  scaled_stride = stride_for(@scaled_width)
  @rows.grow_to(band_height * stride, 0)
  @columns.grow_to(band_height * stride, 0)
  @scaled_columns.grow_to(band_height * scaled_stride, 0)
  @scaled_rows.grow_to(band_height * scaled_stride, 0)

  for y in 0..height {
    start = (down.first + down.offsets[top + y]) * source.stride + across.first
    weights = down.weights_of(top + y)
    blend_rows(
      source.samples[start..],
      source.stride,
      weights,
      edit @rows[y * stride..][..across.length],
    )
  }

  transpose(@rows, stride, across.length, height, edit @columns, band_height)
  blend_columns(@columns, across, edit @scaled_columns)
  transpose(@scaled_columns, band_height, height, @scaled_width, edit @scaled_rows, scaled_stride)
}

// A row of the band that was scaled last.
pub fn Scaler.row(self, y: Int) -> [u8] {
  require 0 <= y < band_height

  @scaled_rows[y * stride_for(@scaled_width)..][..@scaled_width]
}

// An odd number of cache lines, so that a band's rows don't compete for the same few cache sets.
fn stride_for(width: Size) -> Stride { width.round_up(64) | 64 }

// Sums start at half a level, so that dropping their low byte rounds them.
const half: u16 = 128

// The wrapping operators here never wrap, since the weights add up to 256. They spare a guard that
// would cost more than the arithmetic.
inline fn add_weighted(sum: u16, sample: u8, weight: u16) -> u16 { sum +% u16(sample) *% weight }

// Blends one row of `source` for each weight.
simd fn blend_rows(source: [u8], stride: Size, weights: [u16], edit out: [u8]) {
  if out.size < run {
    for x, edit sample in out {
      var sum = half
      for tap, weight in weights { sum = add_weighted(sum, source[tap * stride + x], weight) }
      sample = u8(sum >> 8)
    }

    return
  }

  // A new frame is seldom in the cache, and reading several rows side by side defeats the
  // processor's own prefetching. So each read asks for its counterpart in the next call.
  ahead = weights.size * stride
  for next in 0..out.size by run {
    x = min(next, out.size - run)  // The last run overlaps the one before it.
    var sums = [half; run], at = x
    for weight in weights {
      samples = source[at..at + run]
      source.prefetch(at + ahead)
      for k in 0..run { sums[k] = add_weighted(sums[k], samples[k], weight) }
      at += stride
    }

    for k in 0..run { out[x + k] = u8(sums[k] >> 8) }
  }
}

// Each column of the band is stored as one vector, both in `columns` and in `out`.
simd fn blend_columns(columns: [u8], filter: Filter, edit out: [u8]) {
  for x, offset in filter.offsets {
    var sums = [half; band_height]
    for tap, weight in filter.weights_of(x) {
      samples = columns.chunk(offset + tap, band_height)
      for k in 0..band_height { sums[k] = add_weighted(sums[k], samples[k], weight) }
    }

    edit column = out.chunk(x, band_height)
    for k in 0..band_height { column[k] = u8(sums[k] >> 8) }
  }
}

// Turns the rows of `from` into the columns of `to`. It moves whole pieces, so both need room for
// the width and the height to be rounded up.
simd fn transpose(
  from: [u8],
  from_stride: Stride,
  width: Stride,
  height: Stride,
  edit to: [u8],
  to_stride: Stride,
) {
  for y in 0..height by piece_height {
    for x in 0..width by piece_width {
      source = from[y * from_stride + x..][..(piece_height - 1) * from_stride + piece_width]
      var piece = [[u8(0); piece_width]; piece_height]
      for row in 0..piece_height {
        for k in 0..piece_width { piece[row][k] = source[row * from_stride + k] }
      }

      turned = interleave(interleave(interleave(interleave(piece))))
      edit target = to[x * to_stride + y..][..(piece_width - 1) * to_stride + piece_height]
      for row in 0..16 {
        for k in 0..16 { target[row * to_stride + k] = turned[row][k] }
        for k in 0..16 { target[(16 + row) * to_stride + k] = turned[row][16 + k] }
      }
    }
  }
}

type Piece = [[u8; piece_width]; piece_height]

// A piece is two squares of 16 by 16, side by side. This shuffles the top half of each into its
// bottom half, like a deck of cards, and four such shuffles transpose it. Each inner loop compiles
// to one instruction.
inline fn interleave(piece: Piece) -> Piece {
  var out = [[u8(0); piece_width]; piece_height]
  for row in 0..16 {
    for k in 0..piece_width {
      column = k / 16 * 16 + row % 2 * 8 + k % 16 / 2
      out[row][k] = if k % 2 == 0 { piece[row / 2][column] } else { piece[row / 2 + 8][column] }
    }
  }

  out
}
