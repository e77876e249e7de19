// Why the scaler's wrapping sums come out as means.

part of scaler

// The first of some rows' samples in one column, each times its weight.
spec fn column_total(rows: [u8], stride: Int, weights: [u16], x: Int, taps: Int) -> Int {
  decreases max(taps, 0)

  if taps <= 0 { return 0 }
  (sample, weight) = (rows.get((taps - 1) * stride + x) else 0, weights.get(taps - 1) else 0)
  column_total(rows, stride, weights, x, taps - 1) + sample * weight
}

// What the first stage keeps of a column's total.
spec fn kept(total: Int) -> Int { i8.wrap(u16.wrap(down_start - total) / 256) }

proof fn column_total_is_mean(
  source: Plane,
  down: Axis,
  x: Int,
  y: Int,
  offset: Int,
  rows: [u8],
  weights: [u16],
  at: Int,
) {
  require 0 <= y < down.outputs,
    0 <= offset,
    down.first_sample() + offset + weights.size <= down.end_sample()
  require down.has_weights(y, down.first_sample() + offset, weights)
  require every tap in 0..weights.size {
    (rows.get(tap * source.stride + at) else 0) == source.at(x, down.first_sample() + offset + tap)
  }

  spec line = column(source, down, x)
  claim kept(column_total(rows, source.stride, weights, at, weights.size))
    == 127 - mean(down, y, line)

  mean_within(down, y, line, offset, offset + weights.size)
  prove every taps in 0..weights.size + 1 {
    column_total(rows, source.stride, weights, at, taps) == weighed(down, y, line, offset + taps)
  }
}
