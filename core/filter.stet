// Works out how much each source sample adds to each output, along one axis.
//
// An output is the mean of the part of the source that it covers, so that shrinking loses no thin
// lines. When enlarging, that part is widened to one sample, which makes it a linear blend.

import ./geometry { Coordinate, Side }

// Each output's weights add up to exactly this, so a flat color stays the same, and a weighted sum
// of bytes fits in 16 bits.
pub const full_weight = 256

// A range of a frame's pixels, which is to be scaled to a number of samples. The range is in pixels
// even for a color plane, whose step is 2, so that color stays aligned when it starts or ends on an
// odd pixel.
pub data Axis { start: Coordinate, length: Side, step: Int where 1 <= it <= 2, outputs: Side }

// The filter reads `length` samples, from `first` on. Every output blends `taps` of them in a row,
// starting at its offset from `first`.
pub type Filter {
  pub readonly first: Coordinate,
  pub readonly length: Side,
  pub readonly taps: Side,
  pub readonly offsets: List<u16>,
  pub readonly weights: List<u16>,
}

pub fn Filter.new(axis: Axis) -> Filter {
  first = axis.start / axis.step
  end = (axis.start + axis.length).ceil_div(axis.step)
  sample_size = axis.pixel_size() * axis.step

  var taps = 1
  for output in 0..axis.outputs {
    (low, high) = axis.footprint(output)
    taps = max(taps, high.ceil_div(sample_size) - low / sample_size)
  }

  var offsets = List<u16>(), weights = List<u16>()
  for output in 0..axis.outputs {
    (low, high) = axis.footprint(output)
    start = min(low / sample_size, end - taps)
    offsets.push(u16(start - first))

    // It's the running total that's rounded, so that the errors don't add up.
    var given = 0
    for sample in start..start + taps {
      covered = ((sample + 1) * sample_size).clamp(low, high) - low
      total = (covered * full_weight + (high - low) / 2) / (high - low)
      weights.push(u16(total - given))
      given = total
    }
  }

  Filter { first, length: end - first, taps, offsets, weights }
}

pub fn Filter.outputs(self) -> Size { @offsets.size }
pub fn Filter.weights_of(self, output: Int) -> [u16] { @weights.chunk(output, @taps) }

// Positions are measured in a unit that makes every output's center and edges whole numbers.
fn Axis.pixel_size(self) -> Int { 2 * @outputs }

// The part of the source that an output is the mean of. It never reaches outside the range.
fn Axis.footprint(self, output: Coordinate) -> (Int, Int) {
  start = @start * @pixel_size()
  center = start + (2 * output + 1) * @length
  radius = max(@length, @outputs * @step)
  (max(center - radius, start), min(center + radius, start + @length * @pixel_size()))
}
