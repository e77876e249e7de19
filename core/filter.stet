// Works out how much each source sample adds to each output, along one axis.
//
// An output is the mean of the part of the source that it covers, so that shrinking loses no thin
// lines. When enlarging, that part is widened to one sample, which makes it a linear blend.

part proofs/filter

import ./geometry { Coordinate, Side, max_side }

// Each output's weights add up to exactly this, so a flat color stays the same, and a weighted sum
// of bytes fits in 16 bits.
pub const full_weight = 256

// A range of a frame's pixels, which is to be scaled to a number of samples. The range is in pixels
// even for a color plane, whose step is 2, so that color stays aligned when it starts or ends on an
// odd pixel.
pub data Axis { start: Coordinate, length: Side, step: Int where 1 <= it <= 2, outputs: Side }
  where start + length <= max_side

// The filter reads `length` samples, from `first` on. Every output blends `taps` of them in a row,
// starting at its offset from `first`.
pub type Filter {
  pub readonly axis: Axis,
  pub readonly first: Coordinate,
  pub readonly length: Side,
  pub readonly taps: Side,
  pub readonly offsets: List<u16>,
  pub readonly weights: List<u16>,
}
  claim @first == @axis.first_sample() and @first + @length == @axis.end_sample()
  claim @offsets.size == @axis.outputs and @weights.size == @axis.outputs * @taps
  claim every offset in @offsets { offset + @taps <= @length }
  claim every earlier in 0..@offsets.size {
    every later in earlier..@offsets.size { @offsets[earlier] <= @offsets[later] }
  }

  claim every output, offset in @offsets {
    @axis.has_weights(output, @first + offset, @weights[output * @taps..][..@taps])
  }

pub fn Filter.new(axis: Axis) -> Filter {
  claim result.axis == axis

  first = axis.start / axis.step
  end = (axis.start + axis.length).ceil_div(axis.step)
  sample_size = axis.pixel_size() * axis.step

  var taps = 1
  for output in 0..axis.outputs {
    invariant 1 <= taps <= end - first
    invariant every done in 0..output { axis.end_of(done) - axis.start_of(done) <= taps }

    proof footprint_is_inside(axis, output)
    (low, high) = axis.footprint(output)
    taps = max(taps, high.ceil_div(sample_size) - low / sample_size)
  }

  var offsets = List<u16>(), weights = List<u16>()
  for output in 0..axis.outputs {
    invariant offsets.size == output and weights.size == output * taps
    invariant every done, offset in offsets {
      first + offset == min(axis.start_of(done), end - taps)
    }

    // Each earlier output has all of its weights, and so they add up.
    invariant every done, offset in offsets {
      axis.has_weights(done, first + offset, weights[done * taps..][..taps])
    }

    proof footprint_is_inside(axis, output)
    proof weights_start_and_end(axis, output, min(axis.start_of(output), end - taps), taps)
    spec earlier = weights
    (low, high) = axis.footprint(output)
    start = min(low / sample_size, end - taps)
    offsets.push(u16(start - first))

    // It's the running total that's rounded, so that the errors don't add up.
    var given = 0
    for sample in start..start + taps {
      invariant given == axis.weight_before(output, sample)
      invariant weights.size == earlier.size + sample - start and weights[..earlier.size] == earlier
      invariant every tap in 0..sample - start {
        weights[earlier.size + tap] == axis.weight(output, start + tap)
      }

      proof weights_grow(axis, output, sample, sample + 1)
      covered = ((sample + 1) * sample_size).clamp(low, high) - low
      total = (covered * full_weight + (high - low) / 2) / (high - low)
      weights.push(u16(total - given))
      given = total
    }
  }

  prove every earlier in 0..axis.outputs {
    every later in earlier..axis.outputs { axis.start_of(earlier) <= axis.start_of(later) }
  }

  Filter { axis, first, length: end - first, taps, offsets, weights }
}

pub fn Filter.outputs(self) -> Size { @offsets.size }

pub fn Filter.weights_of(self, output: Int) -> [u16] {
  require 0 <= output < @outputs()

  claim result.size == @taps and result.sum() == full_weight
  claim @axis.has_weights(output, @first + @offsets[output], result)

  proof weights_add_up(
    @axis,
    output,
    @first + @offsets[output],
    @weights[output * @taps..][..@taps],
  )
  @weights.chunk(output, @taps)
}

// Positions are measured in a unit that makes every output's center and edges whole numbers.
fn Axis.pixel_size(self) -> Int { 2 * @outputs }

// The part of the source that an output is the mean of. It never reaches outside the range.
fn Axis.footprint(self, output: Coordinate) -> (Int, Int) {
  claim result == (@low(output), @high(output))

  start = @start * @pixel_size()
  center = start + (2 * output + 1) * @length
  radius = max(@length, @outputs * @step)
  (max(center - radius, start), min(center + radius, start + @length * @pixel_size()))
}

// The samples that the range touches.
pub spec fn Axis.first_sample(self) -> Int { @start / @step }
pub spec fn Axis.end_sample(self) -> Int { (@start + @length + @step - 1) / @step }

// The edges of an output's footprint, in the footprint's unit.
spec fn Axis.low(self, output: Int) -> Int {
  2 * @outputs * @start + max(0, (2 * output + 1) * @length - max(@length, @outputs * @step))
}

spec fn Axis.high(self, output: Int) -> Int {
  2 * @outputs * @start
    + min(2 * @outputs * @length, (2 * output + 1) * @length + max(@length, @outputs * @step))
}

// The share of an output's footprint that's before a sample, to the nearest 256th.
pub spec fn Axis.weight_before(self, output: Int, sample: Int) -> Int {
  opaque

  (low, high) = (@low(output), @high(output))
  if high <= low { return 0 }
  covered = min(max(sample * (2 * @outputs * @step), low), high) - low
  (covered * 256 + (high - low) / 2) / (high - low)
}

// How much a sample adds to an output.
pub spec fn Axis.weight(self, output: Int, sample: Int) -> Int {
  @weight_before(output, sample + 1) - @weight_before(output, sample)
}

// Whether all of an output's weight is on the samples from `start` up to `end`.
pub spec fn Axis.is_within(self, output: Int, start: Int, end: Int) -> Bool {
  @weight_before(output, start) == 0 and @weight_before(output, end) == 256
}

// Whether these are all of an output's weights, for the samples from `start` on.
pub spec fn Axis.has_weights(self, output: Int, start: Int, weights: [u16]) -> Bool {
  @is_within(output, start, start + weights.size)
    and every tap, weight in weights { weight == @weight(output, start + tap) }
}
