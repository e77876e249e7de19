// Lays out a filter for scaling along a row with vector instructions.
//
// The outputs are split into groups whose first samples all lie in one window of the row. A group
// is then computed in passes, each of which shuffles two samples for every output out of the
// window, weighs them, and slides the window on by two.

import ./filter { Filter }
import ./geometry { Coordinate, Side }

pub const window_size = 64
pub const max_group_size = window_size / 2

// A byte for each of the two samples of each of a group's outputs.
pub type Pairs = [u8; window_size]

// The first sample of the group's window, its first output, and what to pick from the window.
pub data Group { start: u16, output: u16, picks: Pairs }

pub type Shuffle {
  pub readonly first: Coordinate,
  pub readonly length: Side,
  pub readonly outputs: Side,
  pub readonly passes: Side,
  pub readonly groups: List<Group>,
  // One for each pass of each group. A sample that's the whole of its output gets 255, since 256
  // doesn't fit. The way that the scaler rounds, both give exactly that sample.
  pub readonly weights: List<Pairs>,
}

pub fn Shuffle.new(filter: Filter) -> Shuffle {
  passes = filter.taps.ceil_div(2)
  var groups = List<Group>(), weights = List<Pairs>(), output = 0
  while output < filter.outputs() {
    var group = Group {
      start: filter.offsets[output],
      output: u16(output),
      picks: [0; window_size],
    }

    weights.grow_by(passes, [0; window_size])
    edit own_weights = weights.chunk(groups.size, passes)
    for lane in 0..min(max_group_size, filter.outputs() - output) {
      pick = filter.offsets[output] - group.start
      if pick > window_size - 2 { break }

      (group.picks[2 * lane], group.picks[2 * lane + 1]) = (u8(pick), u8(pick + 1))
      for tap, weight in filter.weights_of(output) {
        own_weights[tap / 2][2 * lane + tap % 2] = u8(min(weight, 255))
      }

      output += 1
    }

    groups.push(group)
  }

  Shuffle {
    first: filter.first,
    length: filter.length,
    outputs: filter.outputs(),
    passes,
    groups,
    weights,
  }
}
