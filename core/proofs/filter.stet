// Why a filter's weights are in range, and add up.

part of filter

// The samples that an output's footprint touches.
spec fn Axis.start_of(self, output: Int) -> Int { @low(output) / (2 * @outputs * @step) }
spec fn Axis.end_of(self, output: Int) -> Int { @high(output).ceil_div(2 * @outputs * @step) }

proof fn footprint_is_inside(axis: Axis, output: Int) {
  require 0 <= output < axis.outputs

  claim 0 <= axis.low(output) < axis.high(output) <= 2 * max_side * max_side
  claim axis.first_sample() <= axis.start_of(output) < axis.end_of(output) <= axis.end_sample()
}

proof fn weights_start_and_end(axis: Axis, output: Int, start: Int, taps: Int) {
  require 0 <= output < axis.outputs
  require start <= axis.start_of(output), axis.end_of(output) <= start + taps

  claim axis.is_within(output, start, start + taps)

  footprint_is_inside(axis, output)
  unit = 2 * axis.outputs * axis.step
  prove start * unit <= axis.low(output)
  prove (start + taps) * unit >= axis.high(output)
}

pub proof fn whole_range_has_all_weight(axis: Axis, output: Int) {
  require 0 <= output < axis.outputs

  claim axis.is_within(output, axis.first_sample(), axis.end_sample())

  footprint_is_inside(axis, output)
  weights_start_and_end(axis, output, axis.first_sample(), axis.end_sample() - axis.first_sample())
}

pub proof fn weights_grow(axis: Axis, output: Int, earlier: Int, later: Int) {
  require earlier <= later

  claim 0 <= axis.weight_before(output, earlier) <= axis.weight_before(output, later) <= 256
}

// No row or column of pixels is skipped, until they're shrunk more than 128 times. Each has a say
// in the brightness of the output that its middle falls in.
pub proof fn no_line_is_skipped(axis: Axis, line: Int) {
  require axis.step == 1, 0 <= line < axis.length <= 128 * axis.outputs

  spec output = (2 * line + 1) * axis.outputs / (2 * axis.length)
  claim 0 <= output < axis.outputs and axis.weight(output, axis.start + line) >= 1

  (low, high) = (axis.low(output), axis.high(output))
  left = (axis.start + line) * (2 * axis.outputs)
  before = max(left, low) - low
  after = min(left + 2 * axis.outputs, high) - low

  // At least half of the line is in the footprint, and that's at least a 256th of the footprint.
  prove 256 * (after - before) >= high - low
  quotient_grows(before * 256 + (high - low) / 2, after * 256 + (high - low) / 2, high - low)
}

proof fn quotient_grows(smaller: Int, larger: Int, divisor: Int) {
  require smaller >= 0, divisor >= 1, smaller + divisor <= larger

  claim smaller / divisor < larger / divisor
}

proof fn weights_add_up(axis: Axis, output: Int, start: Int, weights: [u16]) {
  require axis.has_weights(output, start, weights)

  claim weights.sum() == 256

  prove every taps in 0..weights.size + 1 {
    weights[..taps].sum() == axis.weight_before(output, start + taps)
  }
}
