fn Rect.has_pixel(self, x: Int, y: Int) -> Bool { @x <= x < @x + @width and @y <= y < @y + @height }

// The claims about tiles are written in these terms, so a slip here would weaken them all.
test "containing and overlapping mean what they say, pixel by pixel" {
  fixed = Rect { x: 2, y: 1, width: 2, height: 3 }
  other = Rect { x: each(0..5), y: each(0..5), width: each(1..4), height: each(1..5) }
  var common = 0
  for y in 0..9 {
    for x in 0..9 {
      common += Int(fixed.has_pixel(x, y) and other.has_pixel(x, y))
    }
  }

  expect fixed.overlaps(other) == (common > 0)
  expect fixed.contains(other) == (common == other.width * other.height)
  edges = [other.x, other.y, other.x + other.width, other.y + other.height]
  expect other.is_even() == edges.all(edge => edge % 2 == 0)
}
