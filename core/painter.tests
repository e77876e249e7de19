const style = Style {}
const green = Color { luma: 150, blue: 44, red: 21 }
const tile = Rect { x: 2, y: 2, width: 16, height: 8 }

fn green_frame(width: Int, height: Int, content: Content) -> Frame {
  Frame { picture: Picture.filled(width, height, green), timestamp: 0, content }
}

// Paints the frames in turn, and returns a letter for each 2 by 2 pixels of the canvas.
fn sketch(frames: [Frame?]) -> List<Text> {
  var canvas = Canvas(20, 12, style.background), painter = Painter(style)
  for frame in frames {
    if frame is some(shown) {
      plan = Plan(placement_in(tile, shown, style))
      scene = Scene { picture: shown.picture, plan, has_surround: false }
      painter.paint(edit canvas, [Job { tile, scene, is_muted: false }])
    } else {
      painter.paint(edit canvas, [Job { tile, scene: none, is_muted: false }])
    }
  }

  List.filled_by(6, row => {
    List.filled_by(10, column => letter(canvas.picture, 2 * column, 2 * row)).join("")
  })
}

fn letter(picture: Picture, x: Int, y: Int) -> Text {
  colors = [(0, 0), (0, 1), (1, 0), (1, 1)].map(((dx, dy)) => picture.color_at(x + dx, y + dy))
  for (color, name) in [
    (style.background, "."),
    (style.border, "#"),
    (style.padding, "-"),
    (green, "G"),
  ] {
    if colors.all(found => found == color) { return name }
  }

  "?"
}

test "a tile with no frame has a border and padding" {
  expect sketch([none]) == [
    "..........",
    ".########.",
    ".#------#.",
    ".#------#.",
    ".########.",
    "..........",
  ]
}

test "a camera fills what's inside the border" {
  expect sketch([green_frame(40, 20, :camera)])[1..5] == [
    ".########.",
    ".#GGGGGG#.",
    ".#GGGGGG#.",
    ".########.",
  ]
}

test "a screen is padded, and nothing is left of the camera before it" {
  expect sketch([green_frame(40, 20, :camera), green_frame(40, 20, :screen)])[1..5] == [
    ".########.",
    ".#-GGGG-#.",
    ".#-GGGG-#.",
    ".########.",
  ]
}

test "a border never crowds out the frame" {
  thick = Style { border_width: 100 }
  expect thick.window(40, 16) == Rect { x: 4, y: 4, width: 32, height: 8 }
  expect thick.window(2, 2) == Rect { x: 0, y: 0, width: 2, height: 2 }
}
