// What scaling means, for the claims. None of this is built.

import ./filter { Axis, weights_grow, whole_range_has_all_weight }
import ./picture { Plane }

// One sample of a scaled plane: a mean across the frame, of means down it.
pub spec fn scaled(source: Plane, across: Axis, down: Axis, x: Int, y: Int) -> u8 {
  opaque

  mean(across, x, means_down(source, across, down, y))
}

pub spec fn means_down(source: Plane, across: Axis, down: Axis, y: Int) -> [u8] {
  range_list(across.first_sample(), across.end_sample())
    .map(x => mean(down, y, column(source, down, x)))
}

pub spec fn column(source: Plane, down: Axis, x: Int) -> [u8] {
  range_list(down.first_sample(), down.end_sample()).map(y => source.at(x, y))
}

// An output's weighted mean of a line, which starts at the axis's first sample, to the nearest
// level.
pub spec fn mean(axis: Axis, output: Int, line: [u8]) -> u8 {
  opaque

  u8.wrap((weighed(axis, output, line, line.size) + 128) / 256)
}

// The sum of a line's first samples, each times its weight.
pub spec fn weighed(axis: Axis, output: Int, line: [u8], count: Int) -> Int {
  decreases max(count, 0)

  if count <= 0 { return 0 }
  last = line.get(count - 1) else 0
  weighed(axis, output, line, count - 1)
    + axis.weight(output, axis.first_sample() + count - 1) * last
}

// The samples between two counts add no less than nothing, and no more than 255 times their weight.
pub proof fn weighed_grows(axis: Axis, output: Int, line: [u8], from: Int, to: Int) {
  require 0 <= from <= to
  decreases to

  spec weight = axis.weight_before(output, axis.first_sample() + to)
    - axis.weight_before(output, axis.first_sample() + from)
  claim 0 <= weighed(axis, output, line, to) - weighed(axis, output, line, from) <= 255 * weight

  if from < to {
    weighed_grows(axis, output, line, from, to - 1)
    weights_grow(axis, output, axis.first_sample() + to - 1, axis.first_sample() + to)
  }
}

// A mean can be taken over any samples that have all of its weight, even if they run past the line.
pub proof fn mean_within(axis: Axis, output: Int, line: [u8], from: Int, to: Int) {
  require 0 <= output < axis.outputs, line.size == axis.end_sample() - axis.first_sample()
  require 0 <= from <= to,
    axis.is_within(output, axis.first_sample() + from, axis.first_sample() + to)

  claim weighed(axis, output, line, from) == 0 and 0 <= weighed(axis, output, line, to) <= 255 * 256
  claim mean(axis, output, line) == (weighed(axis, output, line, to) + 128) / 256

  whole_range_has_all_weight(axis, output)
  weighed_grows(axis, output, line, 0, from)
  weighed_grows(axis, output, line, from, to)
  weighed_grows(axis, output, line, min(to, line.size), max(to, line.size))
}

// Scaling makes up no color: a mean is never darker or brighter than all of its line.
pub proof fn mean_is_between(axis: Axis, output: Int, line: [u8], least: u8, most: u8) {
  require 0 <= output < axis.outputs, line.size == axis.end_sample() - axis.first_sample()
  require every sample in line { least <= sample <= most }

  claim least <= mean(axis, output, line) <= most

  whole_range_has_all_weight(axis, output)
  weighed_is_between(axis, output, line, least, most, line.size)
}

proof fn weighed_is_between(axis: Axis, output: Int, line: [u8], least: u8, most: u8, count: Int) {
  require 0 <= count <= line.size, axis.weight_before(output, axis.first_sample()) == 0
  require every sample in line { least <= sample <= most }
  decreases count

  spec weight = axis.weight_before(output, axis.first_sample() + count)
  claim least * weight <= weighed(axis, output, line, count) <= most * weight

  if count > 0 {
    weighed_is_between(axis, output, line, least, most, count - 1)
    weights_grow(axis, output, axis.first_sample() + count - 1, axis.first_sample() + count)
  }
}

// So a frame of one color is shown in exactly that color, at any size.
pub proof fn scaled_is_between(
  source: Plane,
  across: Axis,
  down: Axis,
  x: Int,
  y: Int,
  least: u8,
  most: u8,
) {
  require 0 <= x < across.outputs, 0 <= y < down.outputs
  require every row in down.first_sample()..down.end_sample() {
    every at in across.first_sample()..across.end_sample() { least <= source.at(at, row) <= most }
  }

  claim least <= scaled(source, across, down, x, y) <= most

  prove every at in across.first_sample()..across.end_sample() {
    least <= mean(down, y, column(source, down, at)) <= most
  } by {
    mean_is_between(down, y, column(source, down, at), least, most)
  }

  mean_is_between(across, x, means_down(source, across, down, y), least, most)
}
