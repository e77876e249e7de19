// Lays out a filter for scaling along a row with vector instructions.
//
// The outputs are split into groups whose first samples all lie in one window of the row. A group
// is then computed in passes, each of which shuffles two samples for every output out of the
// window, weighs them, and slides the window on by two.

import ./filter { Axis, Filter, weights_grow }
import ./geometry { Coordinate, Side }

pub const window_size = 64
pub const max_group_size = window_size / 2

// A byte for each of the two samples of each of a group's outputs.
pub type Pairs = [u8; window_size]

// The first sample of the group's window, its first output, and what to pick from the window.
pub data Group { start: u16, output: u16, picks: Pairs }

pub type Shuffle {
  pub readonly axis: Axis,
  pub readonly first: Coordinate,
  pub readonly length: Side,
  pub readonly outputs: Side,
  pub readonly passes: Side,
  pub readonly groups: List<Group>,
  // One for each pass of each group. A sample that's the whole of its output gets 255, since 256
  // doesn't fit. The way that the scaler rounds, both give exactly that sample.
  pub readonly weights: List<Pairs>,
}
  claim @first == @axis.first_sample() and @first + @length == @axis.end_sample()
  claim @outputs == @axis.outputs and @weights.size == @groups.size * @passes
  claim @groups.size >= 1 and @groups[0].output == 0
  claim every number, group in @groups {
    group.computes(
      @axis,
      output_of(@groups, number + 1, @outputs),
      @weights[number * @passes..][..@passes],
    )
  }

// The first output of a group, or after the last group, the `end`.
pub spec fn output_of(groups: [Group], number: Int, end: Int) -> Int {
  if 0 <= number < groups.size { groups[number].output } else { end }
}

// Whether a group, with these weights for its passes, gives each of its outputs up to `end`.
pub spec fn Group.computes(self, axis: Axis, end: Int, weights: [Pairs]) -> Bool {
  @output < end <= min(@output + max_group_size, axis.outputs)
    and axis.first_sample() + @start + 2 * weights.size <= axis.end_sample() + 1
    and every lane in 0..end - @output { @has_lane(axis, lane, weights) }
}

// A lane picks two neighbors inside the window. As that slides on, they pass over every sample that
// the lane's output needs, and any other that they meet has no weight.
pub spec fn Group.has_lane(self, axis: Axis, lane: Int, weights: [Pairs]) -> Bool {
  if not (0 <= lane < max_group_size) { return false }

  (output, start) = (@output + lane, axis.first_sample() + @start + @picks[2 * lane])
  @picks[2 * lane + 1] == @picks[2 * lane] + 1
    and @picks[2 * lane + 1] < window_size
    and axis.is_within(output, start, start + 2 * weights.size)
    and every pass, pairs in weights {
      pairs[2 * lane] == min(axis.weight(output, start + 2 * pass), 255)
        and pairs[2 * lane + 1] == min(axis.weight(output, start + 2 * pass + 1), 255)
    }
}

pub fn Shuffle.new(filter: Filter) -> Shuffle {
  claim result.axis == filter.axis

  passes = filter.taps.ceil_div(2)
  var groups = List<Group>(), weights = List<Pairs>(), output = 0
  while output < filter.outputs() {
    invariant groups.size <= output <= filter.outputs() and weights.size == groups.size * passes
    invariant output_of(groups, 0, output) == 0
    invariant every number, group in groups {
      group.computes(
        filter.axis,
        output_of(groups, number + 1, output),
        weights[number * passes..][..passes],
      )
    }

    weights.grow_by(passes, [0; window_size])
    (group, end) = next_group(filter, output, edit weights.chunk(groups.size, passes))
    groups.push(group)
    output = end
  }

  Shuffle {
    axis: filter.axis,
    first: filter.first,
    length: filter.length,
    outputs: filter.outputs(),
    passes,
    groups,
    weights,
  }
}

// Takes as many outputs, from the `first` on, as one window serves. Returns their group, and the
// output that comes after them.
fn next_group(filter: Filter, first: Size, edit weights: [Pairs]) -> (Group, Size) {
  require first < filter.outputs(), weights.size == (filter.taps + 1) / 2
  proved require every pairs in weights {
    every k in 0..window_size { pairs[k] == 0 }
  }

  claim result.0.output == first and result.0.computes(filter.axis, result.1, weights)

  var group = Group { start: filter.offsets[first], output: u16(first), picks: [0; window_size] }
  end = min(first + max_group_size, filter.outputs())
  for output in first..end {
    // The earlier lanes are complete, and the later ones still have no weight.
    invariant every lane in 0..output - first { group.has_lane(filter.axis, lane, weights) }
    invariant every pairs in weights {
      every k in 2 * (output - first)..window_size { pairs[k] == 0 }
    }

    (lane, pick) = (output - first, filter.offsets[output] - group.start)
    if pick > window_size - 2 { return (group, output) }

    (group.picks[2 * lane], group.picks[2 * lane + 1]) = (u8(pick), u8(pick + 1))
    spec before = weights
    spec start = filter.first + filter.offsets[output]
    for tap, weight in filter.weights_of(output) {
      invariant every pass, pairs in weights {
        every k in 0..window_size {
          pairs[k]
            == if k / 2 == lane and 2 * pass + k % 2 < tap {
              min(filter.axis.weight(output, start + 2 * pass + k % 2), 255)
            } else {
              before[pass][k]
            }
        }
      }

      weights[tap / 2][2 * lane + tap % 2] = u8(min(weight, 255))
    }

    // An odd count of taps leaves the last pass a sample to spare.
    proof weights_grow(filter.axis, output, start + filter.taps, start + filter.taps + 1)
    prove group.has_lane(filter.axis, lane, weights)
  }

  (group, end)
}
