// Why the scaler's wrapping sums come out as means.

part of scaler

// The first of some rows' samples in one column, each times its weight.
spec fn column_total(rows: [u8], stride: Int, weights: [u16], x: Int, taps: Int) -> Int {
  decreases max(taps, 0)

  if taps <= 0 { return 0 }
  (sample, weight) = (rows.get((taps - 1) * stride + x) else 0, weights.get(taps - 1) else 0)
  column_total(rows, stride, weights, x, taps - 1) + sample * weight
}

// What the first stage keeps of a column's total.
spec fn kept(total: Int) -> Int { i8.wrap(u16.wrap(down_start - total) / 256) }

proof fn column_total_is_mean(
  source: Plane,
  down: Axis,
  x: Int,
  y: Int,
  offset: Int,
  rows: [u8],
  weights: [u16],
  at: Int,
) {
  require 0 <= y < down.outputs,
    0 <= offset,
    down.first_sample() + offset + weights.size <= down.end_sample()
  require down.has_weights(y, down.first_sample() + offset, weights)
  require every tap in 0..weights.size {
    (rows.get(tap * source.stride + at) else 0) == source.at(x, down.first_sample() + offset + tap)
  }

  spec line = column(source, down, x)
  claim kept(column_total(rows, source.stride, weights, at, weights.size))
    == 127 - mean(down, y, line)

  mean_within(down, y, line, offset, offset + weights.size)
  prove every taps in 0..weights.size + 1 {
    column_total(rows, source.stride, weights, at, taps) == weighed(down, y, line, offset + taps)
  }
}

// The samples that a row of the band stands for.
spec fn line_of(band: [i8], start: Int, length: Int) -> [u8] {
  range_list(0, length).map(x => u8(127 - stored(band, start + x)))
}

spec fn stored(band: [i8], at: Int) -> Int { band.get(at) else 0 }

// What a lane takes off its sum in a group's first passes over the row at `start`.
spec fn lane_total(
  band: [i8],
  start: Int,
  group: Group,
  weights: [Pairs],
  lane: Int,
  passes: Int,
) -> Int {
  decreases max(passes, 0)

  if not (0 < passes <= weights.size and 0 <= lane < max_group_size) { return 0 }
  (pairs, window) = (weights[passes - 1], start + group.start + 2 * (passes - 1))
  sum = pairs[2 * lane] * stored(band, window + group.picks[2 * lane] % window_size)
    + pairs[2 * lane + 1] * stored(band, window + group.picks[2 * lane + 1] % window_size)
  lane_total(band, start, group, weights, lane, passes - 1) + max(-32_768, min(sum, 32_767))
}

// Whether a lane's total stands for an exact one, which has this much weight in it. The second case
// is that of a single sample, which has had 255 in place of 256.
spec fn stands_for(total: Int, exact: Int, weight: Int) -> Bool {
  total == 127 * weight - exact
    or (weight == 256 and exact % 256 == 0 and total == 255 * (127 - exact / 256))
}

proof fn one_more_sample(band: [i8], start: Int, axis: Axis, output: Int, at: Int, total: Int) {
  spec (first, length) = (axis.first_sample(), axis.end_sample() - axis.first_sample())
  spec line = line_of(band, start, length)

  require 0 <= output < axis.outputs, at >= 0
  require stands_for(total, weighed(axis, output, line, at), axis.weight_before(output, first + at))

  claim stands_for(
    total + min(axis.weight(output, first + at), 255) * stored(band, start + at),
    weighed(axis, output, line, at + 1),
    axis.weight_before(output, first + at + 1),
  )

  whole_range_has_all_weight(axis, output)
  weights_grow(axis, output, first + at, first + at + 1)
  weighed_grows(axis, output, line, 0, at)

  // The junk after the row's end has no weight.
  if at >= length { weights_grow(axis, output, first + length, first + at) }
}

proof fn lane_total_is_exact(
  band: [i8],
  start: Int,
  axis: Axis,
  group: Group,
  weights: [Pairs],
  lane: Int,
  passes: Int,
) {
  require group.has_lane(axis, lane, weights), group.output + lane < axis.outputs
  require 0 <= passes <= weights.size
  decreases passes

  spec (output, at) = (group.output + lane, group.start + group.picks[2 * lane] + 2 * passes)
  spec line = line_of(band, start, axis.end_sample() - axis.first_sample())
  claim stands_for(
    lane_total(band, start, group, weights, lane, passes),
    weighed(axis, output, line, at),
    axis.weight_before(output, axis.first_sample() + at),
  )

  if passes == 0 {
    mean_within(axis, output, line, at, at + 2 * weights.size)
  } else {
    lane_total_is_exact(band, start, axis, group, weights, lane, passes - 1)
    sample = axis.first_sample() + at - 2
    weights_grow(axis, output, sample, sample + 1)
    weights_grow(axis, output, sample + 1, sample + 2)
    before = lane_total(band, start, group, weights, lane, passes - 1)
    left = min(axis.weight(output, sample), 255) * stored(band, start + at - 2)
    right = min(axis.weight(output, sample + 1), 255) * stored(band, start + at - 1)

    // The clamp changes nothing.
    prove -32_768 <= left + right <= 32_767
    one_more_sample(band, start, axis, output, at - 2, before)
    one_more_sample(band, start, axis, output, at - 1, before + left)
  }
}

proof fn lane_total_is_mean(
  band: [i8],
  start: Int,
  axis: Axis,
  group: Group,
  end: Int,
  weights: [Pairs],
  lane: Int,
) {
  require group.computes(axis, end, weights), 0 <= lane < end - group.output

  spec line = line_of(band, start, axis.end_sample() - axis.first_sample())
  spec total = lane_total(band, start, group, weights, lane, weights.size)
  claim u16.wrap(across_start - total) / 256 == mean(axis, group.output + lane, line)

  lane_total_is_exact(band, start, axis, group, weights, lane, weights.size)
  at = group.start + group.picks[2 * lane]
  mean_within(axis, group.output + lane, line, at, at + 2 * weights.size)
}
