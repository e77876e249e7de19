// Scales a plane, a band of rows at a time: first down the picture, and then across it. A band is
// small enough to stay in the nearest cache between the two, and the source is read in order.

part proofs/scaler

import ./buffer { Buffer }
import ./filter { Axis, Filter, weights_grow, whole_range_has_all_weight }
import ./geometry { Side, Stride }
import ./means { column, mean, mean_within, means_down, scaled, weighed, weighed_grows }
import ./pen { band_height }
import ./picture { Plane }
import ./shuffle { Group, Pairs, Shuffle, max_group_size, output_of, window_size }

// How many samples of a row are blended at once.
const run = 64

// How far ahead of the reads, in bytes, the source is asked for.
const prefetch_distance = 6144

// Holds a band between the two stages.
pub type Scaler { blended: Buffer<i8> }

pub inline fn Scaler.new() -> Scaler { Scaler { blended: Buffer<i8>.new(0) } }

// The stride that rows of this width need, so that a whole vector can start at any sample.
pub fn stride_for(width: Side) -> Stride { width.round_up(64) + 64 }

// Scales `height` output rows, from `top` on, into the band `out`, from its row `first_row` on.
// The band's other rows, and a little to the right of them all, are overwritten with junk.
pub fn Scaler.scale_band(
  edit self,
  source: Plane,
  across: Shuffle,
  down: Filter,
  top: Size,
  height: Size,
  first_row: Size,
  edit out: [u8],
  out_stride: Stride,
) {
  require first_row + height <= band_height, across.outputs + max_group_size <= out_stride
  require across.first + across.length <= source.width, down.first + down.length <= source.height
  require height >= 1, top + height <= down.outputs()
  require (band_height - 1) * out_stride + across.outputs + max_group_size <= out.size

  claim never panics

  // So nothing that an earlier band left in the scratch space is in these.
  claim every y in first_row..first_row + height {
    every x in 0..across.outputs {
      out[y * out_stride + x] == scaled(source, across.axis, down.axis, x, top + y - first_row)
    }
  }

  stride = stride_for(across.length)
  edit blended = @blended.items(band_height * stride)
  blend_down(
    source,
    across.first,
    across.length,
    down,
    top,
    height,
    edit blended[first_row * stride..],
    stride,
  )
  prove every y in first_row..first_row + height {
    line_of(blended, y * stride, across.length)
      == means_down(source, across.axis, down.axis, top + y - first_row)
  }

  blend_across(blended, stride, across, edit out, out_stride)
}

// Between the two stages a sample is stored as 127 minus its value, since the instruction that
// weighs bytes needs them signed. Each stage subtracts its weighted samples from one of these, and
// keeps the high byte, which flips the mean and rounds it. The sums are meant to wrap.
const down_start: u16 = 127 * 256 + 127
const across_start: u16 = 127 * 256 + 128

// Fills `height` rows of the band, each by blending some rows of the source.
simd fn blend_down(
  source: Plane,
  left: Stride,
  width: Stride,
  filter: Filter,
  top: Size,
  height: Size,
  edit band: [i8],
  band_stride: Stride,
) {
  proved require width >= 1,
    left + width <= source.width,
    filter.first + filter.length <= source.height
  proved require height >= 1, top + height <= filter.outputs()
  proved require max(width, run) <= band_stride, height * band_stride <= band.size

  claim every y in 0..height {
    every x in 0..width {
      band[y * band_stride + x]
        == 127 - mean(filter.axis, top + y, column(source, filter.axis, left + x))
    }
  }

  // A new frame is seldom in the cache, and reading several rows side by side defeats the
  // processor's own prefetching. So a cursor goes ahead and asks for the source in order, moving on
  // with each run by as much as an average run uses up. It's only a hint, which may be any number.
  stride = source.stride
  runs = width.ceil_div(run)
  pace = stride * filter.length / (filter.outputs() * runs)
  unread = (filter.first + filter.offsets[top] + filter.taps) * stride
  for y in 0..height {
    // A later row never writes over an earlier one.
    invariant every done in 0..y {
      every x in 0..width {
        band[done * band_stride + x]
          == 127 - mean(filter.axis, top + done, column(source, filter.axis, left + x))
      }
    }

    weights = used_weights(filter, top + y)
    taps = weights.size
    start = (filter.first + filter.offsets[top + y]) * stride + left
    rest = source.samples[start..]

    // A narrow frame is read a whole run wide, with junk to its right, until the plane ends.
    read_width = max(width, run)
    size = (taps - 1) * stride + read_width
    if size > rest.size {
      blend_short_rows(rest, stride, weights, edit band[y * band_stride..][..width])
      prove every x in 0..width {
        band[y * band_stride + x]
          == 127 - mean(filter.axis, top + y, column(source, filter.axis, left + x))
      } by {
        column_total_is_mean(
          source,
          filter.axis,
          left + x,
          top + y,
          filter.offsets[top + y],
          rest,
          weights,
          x,
        )
      }

      continue
    }

    rows = rest[..size]
    edit out = band[y * band_stride..][..read_width]
    cursor = (unread + prefetch_distance - start) +% (y * runs) *% pace

    // With a literal count, the loop over the rows is unrolled, and its weights stay in registers.
    match taps {
      1 => blend_rows(rows, stride, weights, 1, cursor, pace, edit out)
      2 => blend_rows(rows, stride, weights, 2, cursor, pace, edit out)
      3 => blend_rows(rows, stride, weights, 3, cursor, pace, edit out)
      4 => blend_rows(rows, stride, weights, 4, cursor, pace, edit out)
      5 => blend_rows(rows, stride, weights, 5, cursor, pace, edit out)
      6 => blend_rows(rows, stride, weights, 6, cursor, pace, edit out)
      7 => blend_rows(rows, stride, weights, 7, cursor, pace, edit out)
      else => blend_rows(rows, stride, weights, taps, cursor, pace, edit out)
    }

    prove every x in 0..width {
      out[x] == 127 - mean(filter.axis, top + y, column(source, filter.axis, left + x))
    } by {
      column_total_is_mean(
        source,
        filter.axis,
        left + x,
        top + y,
        filter.offsets[top + y],
        rows,
        weights,
        x,
      )
    }
  }
}

// An output's weights, without any zeros at their end.
inline fn used_weights(filter: Filter, output: Size) -> [u16] {
  require output < filter.outputs()

  spec start = filter.first + filter.offsets[output]
  claim 1 <= result.size <= filter.taps and filter.axis.has_weights(output, start, result)

  weights = filter.weights_of(output)
  var taps = weights.size
  while weights[taps - 1] == 0 {
    invariant 1 <= taps <= weights.size and filter.axis.is_within(output, start, start + taps)

    taps -= 1
  }

  weights[..taps]
}

inline fn blend_short_rows(rows: [u8], stride: Size, weights: [u16], edit out: [i8]) {
  proved require weights.size >= 1, (weights.size - 1) * stride + out.size <= rows.size

  claim every x, sample in out {
    sample == kept(column_total(rows, stride, weights, x, weights.size))
  }

  for x, edit sample in out {
    var sum = down_start
    for tap, weight in weights {
      invariant sum == u16.wrap(down_start - column_total(rows, stride, weights, x, tap))

      sum = sum -% u16(rows[tap * stride + x]) *% weight
    }

    sample = i8.wrap(sum >> 8)
  }
}

// Two neighboring samples are read as one u16, which spares widening them. Weighing that gives the
// even one's sum plus 256 times the odd one's, and the odd one's is taken back out at the end.
inline fn blend_rows(
  rows: [u8],
  stride: Size,
  weights: [u16],
  taps: Stride,
  first_cursor: Int,
  pace: Int,
  edit out: [i8],
) {
  require taps >= 1, weights.size == taps
  require out.size >= run, rows.size == (taps - 1) * stride + out.size

  claim every x, sample in out { sample == kept(column_total(rows, stride, weights, x, taps)) }

  var cursor = first_cursor
  for next in 0..out.size by run {
    invariant every done in 0..min(next, out.size) {
      out[done] == kept(column_total(rows, stride, weights, done, taps))
    }

    x = min(next, out.size - run)  // The last run overlaps the one before it.
    var even = [down_start +% (down_start <<% 8); run / 2], odd = [down_start; run / 2]
    for tap in 0..taps {
      invariant every k in 0..run / 2 {
        odd[k] == u16.wrap(down_start - column_total(rows, stride, weights, x + 2 * k + 1, tap))
          and u16.wrap(even[k] - 256 * odd[k])
            == u16.wrap(down_start - column_total(rows, stride, weights, x + 2 * k, tap))
      }

      (at, weight) = (tap * stride + x, weights[tap])
      samples = rows[at..at + run]
      rows.prefetch(cursor +% (tap * run))
      var pairs = [u16(0); run / 2]
      for k in 0..run / 2 { pairs[k] = samples.load_le16(2 * k) }
      for k in 0..run / 2 { even[k] = even[k] -% pairs[k] *% weight }
      for k in 0..run / 2 { odd[k] = odd[k] -% (pairs[k] >> 8) *% weight }
    }

    cursor = cursor +% pace
    for k in 0..run / 2 { even[k] = even[k] -% (odd[k] <<% 8) }
    var means = [u8(0); run]
    for k in 0..run / 2 {
      (means[2 * k], means[2 * k + 1]) = (u8(even[k] >> 8), u8(odd[k] >> 8))
    }

    edit target = out[x..x + run]
    for k in 0..run { target[k] = i8.wrap(means[k]) }
  }
}

// Scales all the rows of the band side by side, so that they share each load of the weights. Every
// group stores a whole vector, and the next one overwrites the part that's spare.
simd fn blend_across(
  band: [i8],
  stride: Stride,
  shuffle: Shuffle,
  edit out: [u8],
  out_stride: Stride,
) {
  proved require shuffle.length + window_size <= stride, band.size == band_height * stride
  proved require shuffle.outputs + max_group_size <= out_stride
  proved require (band_height - 1) * out_stride + shuffle.outputs + max_group_size <= out.size

  claim every y in 0..band_height {
    every x in 0..shuffle.outputs {
      out[y * out_stride + x] == mean(shuffle.axis, x, line_of(band, y * stride, shuffle.length))
    }
  }

  for number, group in shuffle.groups {
    invariant every y in 0..band_height {
      every x in 0..output_of(shuffle.groups, number, shuffle.outputs) {
        out[y * out_stride + x] == mean(shuffle.axis, x, line_of(band, y * stride, shuffle.length))
      }
    }

    spec end = output_of(shuffle.groups, number + 1, shuffle.outputs)
    spec all_weights = shuffle.weights[number * shuffle.passes..][..shuffle.passes]
    var sums = [[across_start; max_group_size]; band_height], picks = [u8(0); window_size]
    for k in 0..window_size { picks[k] = group.picks[k] }
    for pass, weights in shuffle.weights.chunk(number, shuffle.passes) {
      windows = band[Int(group.start) + 2 * pass..][..(band_height - 1) * stride + window_size]
      for y in 0..band_height {
        invariant every row in 0..band_height {
          every k in 0..max_group_size {
            sums[row][k] == u16.wrap(
              across_start - lane_total(
                band,
                row * stride,
                group,
                all_weights,
                k,
                if row < y { pass + 1 } else { pass },
              )
            )
          }
        }

        var window = [i8(0); window_size], picked = [i8(0); window_size]
        for k in 0..window_size { window[k] = windows[y * stride + k] }
        for k in 0..window_size { picked[k] = window[Int(picks[k] & (window_size - 1))] }
        prove every k in 0..window_size {
          picked[k]
            == stored(band, y * stride + group.start + 2 * pass + group.picks[k] % window_size)
        }

        spec before = sums
        for k in 0..max_group_size {
          invariant every row in 0..band_height {
            every lane in 0..max_group_size {
              sums[row][lane]
                == if row == y and lane < k {
                  u16.wrap(
                    across_start - lane_total(band, y * stride, group, all_weights, lane, pass + 1)
                  )
                } else {
                  before[row][lane]
                }
            }
          }

          sums[y][k] = sums[y][k] -% weigh_pair(weights, picked, k)
        }
      }
    }

    prove every y in 0..band_height {
      every k in 0..end - group.output {
        sums[y][k] / 256
          == mean(shuffle.axis, group.output + k, line_of(band, y * stride, shuffle.length))
      }
    } by {
      lane_total_is_mean(band, y * stride, shuffle.axis, group, end, all_weights, k)
    }

    edit target = out[Int(group.output)..][..(band_height - 1) * out_stride + max_group_size]
    for y in 0..band_height {
      for k in 0..max_group_size { target[y * out_stride + k] = u8(sums[y][k] >> 8) }
    }
  }
}

// The clamp never changes a sum, as two weights add up to at most 256. It's part of what x86's
// multiply-and-add instruction does, so the compiler only picks that instruction if it's there.
inline fn weigh_pair(weights: Pairs, samples: [i8; window_size], k: Int) -> u16 {
  require 0 <= k < max_group_size

  sum = i32(weights[2 * k]) * i32(samples[2 * k])
    + i32(weights[2 * k + 1]) * i32(samples[2 * k + 1])
  u16.wrap(i16(sum.clamp(-32_768, 32_767)))
}
