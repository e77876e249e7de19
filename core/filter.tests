fn weights(start: Int, length: Int, step: Int, outputs: Int) -> List<u16> {
  Filter(Axis { start, length, step, outputs }).weights
}

test "the same size is a copy" {
  filter = Filter(Axis { start: 5, length: 3, step: 1, outputs: 3 })
  expect filter.first == 5 and filter.offsets == [0, 1, 2] and filter.weights == [256, 256, 256]
}

test "shrinking takes the mean of what's covered" {
  expect weights(0, 4, 1, 2) == [128, 128, 128, 128]
  expect weights(0, 3, 1, 2) == [171, 85, 85, 171]
}

test "enlarging blends neighbors, and holds the edges" {
  expect weights(0, 2, 1, 4) == [256, 0, 192, 64, 64, 192, 0, 256]
}

test "a color sample that's half inside the range counts half as much" {
  expect weights(1, 4, 2, 1) == [64, 128, 64]
}

fn is_sound(axis: Axis) -> Bool {
  filter = Filter(axis)
  last_pixel = axis.start + axis.length - 1
  if filter.first != axis.start / axis.step { return false }
  if filter.first + filter.length - 1 != last_pixel / axis.step { return false }
  for output, offset in filter.offsets {
    if Int(offset) + filter.taps > filter.length { return false }
    if filter.weights_of(output).sum(weight => Int(weight)) != full_weight { return false }
  }

  filter.outputs() == axis.outputs
}

test "weights add up, and stay inside the range" (start: u8, length: u8, outputs: u8) {
  step = each(1, 2)
  expect is_sound(Axis { start, length: Int(length) + 1, step, outputs: Int(outputs) + 1 })
}

test "that holds at the extremes too" {
  sides = [1, 3, 65_535, 65_536]
  expect is_sound(Axis { start: 0, length: each(sides), step: each(1, 2), outputs: each(sides) })
}

test "no line of a screen is skipped, even when it's shrunk 200 times" {
  length = each(7, 333, 1080, 2000)
  filter = Filter(Axis { start: 0, length, step: 1, outputs: each(10, 11, 144, 720) })
  var totals = List.filled(length, 0)
  for output, offset in filter.offsets {
    for tap, weight in filter.weights_of(output) { totals[offset + tap] += weight }
  }

  expect totals.all(total => total > 0)
}
