const style = Style {}
const green = Color { luma: 150, blue: 44, red: 21 }
const tile = Rect { x: 2, y: 2, width: 16, height: 8 }

fn green_frame(width: Int, height: Int, content: Content) -> Frame {
  Frame { picture: Picture.filled(width, height, green), timestamp: 0, content }
}

// Paints the frames in turn, and returns a letter for each 2 by 2 pixels of the canvas.
fn sketch(frames: [Frame?]) -> List<Text> {
  var canvas = Canvas(20, 12, style.background), painter = Painter(style)
  for frame in frames {
    if frame is some(shown) {
      plan = Plan(placement_in(tile, :plain, shown, style))
      scene = Scene { picture: shown.picture, plan, has_surround: false }
      painter.paint(edit canvas, [Job { tile, scene, is_muted: false }])
    } else {
      painter.paint(edit canvas, [Job { tile, scene: none, is_muted: false }])
    }
  }

  letters(canvas.picture)
}

fn letters(picture: Picture) -> List<Text> {
  List.filled_by(picture.height() / 2, row => {
    List.filled_by(picture.width() / 2, column => letter(picture, 2 * column, 2 * row)).join("")
  })
}

fn letter(picture: Picture, x: Int, y: Int) -> Text {
  colors = [(0, 0), (0, 1), (1, 0), (1, 1)].map(((dx, dy)) => picture.color_at(x + dx, y + dy))
  for (color, name) in [
    (style.background, "."),
    (style.border, "#"),
    (style.padding, "-"),
    (green, "G"),
  ] {
    if colors.all(found => found == color) { return name }
  }

  "?"
}

test "a tile with no frame has a border and padding" {
  expect sketch([none]) == [
    "..........",
    ".########.",
    ".#------#.",
    ".#------#.",
    ".########.",
    "..........",
  ]
}

test "a camera fills what's inside the border" {
  expect sketch([green_frame(40, 20, :camera)])[1..5] == [
    ".########.",
    ".#GGGGGG#.",
    ".#GGGGGG#.",
    ".########.",
  ]
}

test "a screen is padded, and nothing is left of the camera before it" {
  expect sketch([green_frame(40, 20, :camera), green_frame(40, 20, :screen)])[1..5] == [
    ".########.",
    ".#-GGGG-#.",
    ".#-GGGG-#.",
    ".########.",
  ]
}

test "a border never crowds out the frame" {
  thick = Style { border_width: 100 }
  expect thick.window(40, 16) == Rect { x: 4, y: 4, width: 32, height: 8 }
  expect thick.window(2, 2) == Rect { x: 0, y: 0, width: 2, height: 2 }
}

fn blank(x: Int, y: Int, width: Int, height: Int, is_muted: Bool = false) -> Job {
  Job { tile: Rect { x, y, width, height }, scene: none, is_muted }
}

test "the first tile may be larger than the others" {
  var canvas = Canvas(24, 16, style.background), painter = Painter(style)
  painter.paint(edit canvas, [blank(0, 0, 14, 16), blank(16, 0, 8, 8), blank(16, 8, 8, 8)])
  expect letters(canvas.picture) == [
    "#######.####",
    "#-----#.#--#",
    "#-----#.#--#",
    "#-----#.####",
    "#-----#.####",
    "#-----#.#--#",
    "#-----#.#--#",
    "#######.####",
  ]
}

test "the badges for both sizes of tile are kept" {
  var canvas = Canvas(160, 124, style.background), painter = Painter(style)
  (large, small) = (blank(0, 0, 128, 124, is_muted: true), blank(128, 0, 32, 20, is_muted: true))
  jobs: List<List<Job>> = [[large, small], [large], [large], [small], [large, small]]
  for some_jobs in jobs {
    painter.paint(edit canvas, some_jobs)
    expect [painter.badge.side, painter.spare_badge.side].sorted() == [8, 20]
  }
}
