// Made-up frames, in place of those that a video decoder would give.

import gallery { Color, Picture }

pub data Look { wall: Color, skin: Color, hair: Color, shirt: Color, pace: F64 }

// A head that sways, blinks and talks.
pub fn face(width: Int, height: Int, look: Look, seconds: F64, is_talking: Bool) -> Picture {
  time = seconds * look.pace
  (sway, nod) = (0.12 * time.sin(), 0.025 * (1.7 * time).sin())
  eye_height = if (2.3 * time).sin() > 0.97 { 0.005 } else { 0.026 }
  mouth_height = if is_talking { 0.012 + 0.03 * (5.0 * time).sin().abs() } else { 0.008 }
  unit = F64(min(width, height))
  draw(width, height, (column, row) => {
    x = F64(column - width / 2) / unit - sway
    y = F64(row - height / 2) / unit - nod
    if is_in_oval(x.abs() - 0.08, y + 0.05, 0.02, eye_height) { return Color.from_rgb(30, 25, 25) }
    if is_in_oval(x, y - 0.11, 0.07, mouth_height) { return Color.from_rgb(130, 40, 50) }
    if is_in_oval(x, y, 0.19, 0.23) { return look.skin }
    if is_in_oval(x, y + 0.07, 0.225, 0.23) { return look.hair }
    if is_in_oval(x + sway / 3.0, y - 0.8, 0.46, 0.58) { look.shirt } else { look.wall }
  })
}

// A chart with an orange edge, on which only the pointer moves.
pub fn slide(width: Int, height: Int, seconds: F64) -> Picture {
  pointer_x = (F64(width) * (0.5 + 0.3 * seconds.sin())).to_int_clamped(0, width)
  draw(width, height, (x, y) => {
    (across, down) = (x - pointer_x, y - height / 4)
    if 0 <= across <= down and across + 2 * down < 90 { return Color.from_rgb(0, 0, 0) }
    if min(min(x, width - 1 - x), min(y, height - 1 - y)) < 12 {
      return Color.from_rgb(250, 140, 20)
    }

    bar = x * 8 / width
    above_base = height * 9 / 10 - y
    if 1 <= bar <= 6 and x * 32 / width % 4 != 0 and 0 < above_base < bar * height / 10 {
      return Color.from_rgb(50, 110, 210)
    }

    if above_base % (height / 10) == 0 {
      Color.from_rgb(90, 90, 90)
    } else {
      Color.from_rgb(250, 250, 245)
    }
  })
}

fn is_in_oval(x: F64, y: F64, half_width: F64, half_height: F64) -> Bool {
  (x / half_width).powi(2) + (y / half_height).powi(2) <= 1.0
}

fn draw(width: Int, height: Int, color_at: fn(Int, Int) -> Color) -> Picture {
  var luma = List<u8>(), blue = List<u8>(), red = List<u8>()
  for y in 0..height {
    for x in 0..width {
      color = color_at(x, y)
      luma.push(color.luma)
      if x % 2 == 0 and y % 2 == 0 {
        blue.push(color.blue)
        red.push(color.red)
      }
    }
  }

  Picture(width, height, luma, blue, red) catch e { panic("{e}") }
}
