// Pictures with full-resolution brightness and half-resolution color, a layout known as I420.

import ./geometry { Rect, Side, max_side }

// The step is how many pixels one sample covers, both across and down.
pub table Channel | step: Int {
  luma            | 1
  blue            | 2
  red             | 2
}

// Brightness and the two color differences, also called Y, Cb and Cr.
pub data Color { luma: u8, blue: u8, red: u8 }

// Converts as BT.601 does, to video's usual range, in which black is 16 and white is 235.
pub fn Color.from_rgb(red: u8, green: u8, blue: u8) -> Color {
  (r, g, b) = (Int(red), Int(green), Int(blue))
  Color {
    luma: u8(16 + ((66 * r + 129 * g + 25 * b + 128) >> 8)),
    blue: u8(128 + ((112 * b - 38 * r - 74 * g + 128) >> 8)),
    red: u8(128 + ((112 * r - 94 * g - 18 * b + 128) >> 8)),
  }
}

pub fn Color.sample(self, channel: Channel) -> u8 {
  match channel {
    :luma => @luma
    :blue => @blue
    :red => @red
  }
}

// Each row starts `stride` bytes after the one above it. The last row needs no padding.
pub type Plane {
  pub readonly width: Side,
  pub readonly height: Side,
  pub readonly stride: Size,
  pub readonly samples: List<u8>,
}
  claim @width <= @stride and (@height - 1) * @stride + @width <= @samples.size

pub spec fn Plane.at(self, x: Int, y: Int) -> u8 { @samples.get(y * @stride + x) else 0 }

pub fn Plane.row(self, y: Int) -> [u8] {
  require 0 <= y < @height

  claim result.size == @width and every x, sample in result { sample == @at(x, y) }

  @samples[y * @stride..][..@width]
}

pub type Picture { pub readonly luma: Plane, pub readonly blue: Plane, pub readonly red: Plane }
  claim @blue.width == (@luma.width + 1) / 2 and @blue.height == (@luma.height + 1) / 2
  claim @red.width == @blue.width and @red.height == @blue.height and @red.stride == @blue.stride

// A plane whose size is out of range, or whose bytes don't match it.
pub data BadPlane { channel: Channel, width: Int, height: Int, stride: Int, size: Size }

pub BadPlane is Shown {
  fn text(self) -> Text {
    if Side.of(@width) is none or Side.of(@height) is none {
      limits = "a side has to be from 1 to {max_side}"
      return "the {@channel.name} plane is {@width} by {@height} samples, but {limits}"
    }

    wanted = "{@height} rows of {@width} samples, {@stride} bytes apart"
    "the {@channel.name} plane has {@size} bytes, which isn't {wanted}"
  }
}

// Takes over three planes without copying them. The color planes of a picture with an odd side are
// rounded up. Give the strides if the rows are padded, as a decoder's often are. The numbers may be
// any at all, since they come from a caller's stream.
pub fn Picture.new(
  width: Int,
  height: Int,
  take luma: List<u8>,
  take blue: List<u8>,
  take red: List<u8>,
  luma_stride: Int? = none,
  color_stride: Int? = none,
) -> Picture fails BadPlane {
  claim succeeds
    == (1 <= width <= 65_536
      and 1 <= height <= 65_536
      and are_rows(old luma, width, height, luma_stride)
      and are_rows(old blue, (width + 1) / 2, (height + 1) / 2, color_stride)
      and are_rows(old red, (width + 1) / 2, (height + 1) / 2, color_stride))
  claim if succeeds { result.width() == width and result.height() == height }
  claim if succeeds {
    result.luma.samples == old luma and result.luma.stride == (luma_stride else width)
  }

  claim if succeeds {
    result.blue.samples == old blue and result.red.samples == old red
  }

  claim if succeeds { result.blue.stride == (color_stride else (width + 1) / 2) }

  if Side.of(width) is none or Side.of(height) is none {
    fail BadPlane { channel: :luma, width, height, stride: luma_stride else width, size: luma.size }
  }

  Picture {
    luma: checked_plane(:luma, width, height, luma_stride, luma),
    blue: checked_plane(:blue, width, height, color_stride, blue),
    red: checked_plane(:red, width, height, color_stride, red),
  }
}

// Whether some bytes are just these rows, with any part of the last one's padding.
spec fn are_rows(bytes: [u8], width: Int, height: Int, given_stride: Int?) -> Bool {
  stride = given_stride else width
  last_row = bytes.size - (height - 1) * stride
  Size.of(stride) is not none and width <= last_row <= stride
}

fn checked_plane(
  channel: Channel,
  picture_width: Side,
  picture_height: Side,
  given_stride: Int?,
  take samples: List<u8>,
) -> Plane fails BadPlane {
  width = picture_width.ceil_div(channel.step)
  height = picture_height.ceil_div(channel.step)
  stride = given_stride else width

  // Spare bytes are refused too. They mean that the size is wrong, which would shear the picture.
  padded_size = i128(stride) * height
  if Size.of(stride) is none
      or stride < width
      or not (padded_size - stride + width <= samples.size <= padded_size) {
    fail BadPlane { channel, width, height, stride, size: samples.size }
  }

  Plane { width, height, stride, samples }
}

// Returns a picture of one color, whose rows aren't padded.
pub fn Picture.filled(width: Side, height: Side, color: Color) -> Picture {
  claim result.width() == width and result.height() == height and result.is_packed()
  claim every channel: Channel {
    every sample in result.plane(channel).samples { sample == color.sample(channel) }
  }

  Picture {
    luma: filled_plane(width, height, color.luma),
    blue: filled_plane(width.ceil_div(2), height.ceil_div(2), color.blue),
    red: filled_plane(width.ceil_div(2), height.ceil_div(2), color.red),
  }
}

fn filled_plane(width: Side, height: Side, sample: u8) -> Plane {
  Plane { width, height, stride: width, samples: List.filled(width * height, sample) }
}

pub fn Picture.width(self) -> Side { @luma.width }
pub fn Picture.height(self) -> Side { @luma.height }

pub fn Picture.plane(self, channel: Channel) -> read Plane {
  match channel {
    :luma => @luma
    :blue => @blue
    :red => @red
  }
}

// The position of a sample, in the plane of its channel.
pub spec data Spot { channel: Channel, x: Int, y: Int }

// Whether a sample's first pixel is in an area. In an even area, all of its pixels then are.
pub spec fn Spot.is_in(self, area: Rect) -> Bool {
  area.has(@x * @channel.step, @y * @channel.step)
}

// The same position, measured from the corner of an even area.
pub spec fn Spot.measured_from(self, area: Rect) -> Spot {
  Spot { ..self, x: @x - area.x / @channel.step, y: @y - area.y / @channel.step }
}

pub spec fn Picture.has(self, spot: Spot) -> Bool {
  0 <= spot.x < @plane(spot.channel).width and 0 <= spot.y < @plane(spot.channel).height
}

pub spec fn Picture.at(self, spot: Spot) -> u8 { @plane(spot.channel).at(spot.x, spot.y) }

// Whether no row is padded.
pub spec fn Picture.is_packed(self) -> Bool {
  @luma.is_packed() and @blue.is_packed() and @red.is_packed()
}

spec fn Plane.is_packed(self) -> Bool { @stride == @width and @samples.size == @width * @height }

// Lends the samples of the luma, blue and red planes.
internal inline fn Picture.edit_samples(edit self, change: fn(edit [u8], edit [u8], edit [u8])) {
  change(edit @luma.samples[..], edit @blue.samples[..], edit @red.samples[..])
}

pub fn Picture.color_at(self, x: Int, y: Int) -> Color {
  require 0 <= x < @width(), 0 <= y < @height()

  claim result.luma == @luma.at(x, y)
  claim result.blue == @blue.at(x / 2, y / 2) and result.red == @red.at(x / 2, y / 2)

  Color { luma: @luma.row(y)[x], blue: @blue.row(y / 2)[x / 2], red: @red.row(y / 2)[x / 2] }
}
