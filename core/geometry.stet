// Sizes and rectangles, in pixels.

// The longest side that VP9 or AV1 can carry. H.264 and VP8 stop short of it.
pub const max_side = 65_536

pub type Coordinate = Int where 0 <= it <= max_side
pub type Side = Int where 1 <= it <= max_side
pub type EvenSide = Int where 2 <= it <= max_side and it % 2 == 0

// How far apart the rows of a buffer are, which is a side and some padding.
pub type Stride = Int where 0 <= it < 2 * max_side

pub data Rect { x: Coordinate, y: Coordinate, width: Coordinate, height: Coordinate }

pub fn Rect.right(self) -> Int { @x + @width }
pub fn Rect.bottom(self) -> Int { @y + @height }
pub fn Rect.has_row(self, y: Int) -> Bool { @y <= y < @bottom() }
internal fn Rect.size(self) -> (Int, Int) { (@width, @height) }

pub spec fn Rect.has(self, x: Int, y: Int) -> Bool {
  @x <= x < @x + @width and @y <= y < @y + @height
}

// A color sample covers 2 by 2 pixels, so an even rectangle shares none with its surroundings.
pub fn Rect.is_even(self) -> Bool {
  @x % 2 == 0 and @y % 2 == 0 and @width % 2 == 0 and @height % 2 == 0
}

// The same area in a plane that has one sample for every `step` pixels.
internal fn Rect.in_samples(self, step: Int) -> Rect {
  require 1 <= step <= 2, @is_even()

  if step == 1 {
    self
  } else {
    Rect { x: @x / 2, y: @y / 2, width: @width / 2, height: @height / 2 }
  }
}

// Where an area is in the picture, given where it is from the corner of `outer`.
internal fn Rect.moved_into(self, outer: Rect) -> Rect {
  require outer.x + @x <= max_side, outer.y + @y <= max_side

  Rect { ..self, x: outer.x + @x, y: outer.y + @y }
}

pub fn Rect.contains(self, inner: Rect) -> Bool {
  @x <= inner.x and inner.right() <= @right() and @y <= inner.y and inner.bottom() <= @bottom()
}

pub fn Rect.overlaps(self, other: Rect) -> Bool {
  @x < other.right() and other.x < @right() and @y < other.bottom() and other.y < @bottom()
}

// Where a length starts if it's centered in a longer one, as nearly as an even number allows.
pub fn even_margin(outer: Int, inner: Int) -> Coordinate {
  require 0 <= inner <= outer <= max_side

  (outer - inner) / 4 * 2
}

// A byte of a buffer whose rows start `stride` bytes apart.
pub spec fn cell(bytes: [u8], stride: Int, x: Int, y: Int) -> u8 {
  bytes.get(y * stride + x) else 0
}
