fn counting(size: Size) -> List<u8> { List.filled_by(size, i => u8(i)) }

test "a color sample covers 2 by 2 pixels, and an odd side is rounded up" {
  picture = Picture(3, 3, counting(9), [10, 11, 12, 13], [20, 21, 22, 23])
  expect picture.color_at(1, 1) == Color { luma: 4, blue: 10, red: 20 }
  expect picture.color_at(2, 1) == Color { luma: 5, blue: 11, red: 21 }
  expect picture.color_at(2, 2) == Color { luma: 8, blue: 13, red: 23 }
}

test "rows may be padded, with or without padding after the last" {
  picture = Picture(2, 4, counting(each(17, 20)), counting(4), counting(6), 5, 3)
  expect picture.luma.row(3) == [15, 16]
  expect picture.blue.row(1) == [3] and picture.red.row(1) == [3]
}

test "a plane of the wrong size is refused" {
  (luma, color) = (counting(8), counting(2))
  expect Picture(4, 2, counting(each(0, 7, 9)), color, color) fails BadPlane { channel: :luma, .. }
  expect Picture(4, 2, luma, counting(1), color) fails BadPlane { channel: :blue, .. }
  expect Picture(4, 2, luma, color, luma) fails BadPlane { channel: :red, .. }
}

test "a stride that can't be right is refused" {
  stride = each(Int.min_value(), -4, 0, 3, 5, Int.max_value())
  expect Picture(4, 2, counting(8), counting(2), counting(2), stride) fails BadPlane { .. }
}

test "a size that can't be right is refused" {
  side = each(Int.min_value(), -2, 0, 65_537, Int.max_value())
  (width, height) = each((side, 2), (2, side))
  expect Picture(width, height, [], [], []) fails BadPlane { channel: :luma, .. }
}

test "so is a side that's too long, even if the planes match it" {
  (width, height) = each((65_538, 2), (2, 65_538))
  (luma, color) = (List.filled(2 * 65_538, u8(0)), List.filled(65_538 / 2, u8(0)))
  expect Picture(width, height, luma, color, color) fails BadPlane { channel: :luma, .. }
}

test "a refusal says what was expected" {
  problem = BadPlane { channel: :red, width: 2, height: 3, stride: 2, size: 8 }
  expect "{problem}" == "the red plane has 8 bytes, which isn't 3 rows of 2 samples, 2 bytes apart"

  empty = BadPlane { channel: :luma, width: 0, height: 3, stride: 0, size: 0 }
  expect "{empty}" == "the luma plane is 0 by 3 samples, but a side has to be from 1 to 65536"
}

test "a filled picture has its color everywhere" (color: Color) {
  picture = Picture.filled(5, 3, color)
  expect picture.color_at(0, 0) == color and picture.color_at(4, 2) == color
}

test "red, green and blue are converted to video's range" {
  expect Color.from_rgb(0, 0, 0) == Color { luma: 16, blue: 128, red: 128 }
  expect Color.from_rgb(255, 255, 255) == Color { luma: 235, blue: 128, red: 128 }
  expect Color.from_rgb(255, 0, 0) == Color { luma: 82, blue: 90, red: 240 }
  expect Color.from_rgb(0, 0, 255) == Color { luma: 41, blue: 240, red: 110 }
}
