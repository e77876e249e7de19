import ../tests/samples { rect }

const window = Rect { x: 10, y: 20, width: 320, height: 180 }

fn parts(content: Content, width: Side, height: Side) -> (Rect, Rect) {
  placement = place(content, width, height, window, :plain)
  (placement.source, placement.target)
}

test "a frame of the window's shape fills it" {
  expect parts(each(Content.all), 1280, 720) == (rect(0, 0, 1280, 720), window)
}

test "a camera is cropped around its middle" {
  expect parts(:camera, 640, 480) == (rect(0, 60, 640, 360), window)
  expect parts(:camera, 2000, 720) == (rect(360, 0, 1280, 720), window)
}

test "a camera that would lose more than half is padded" {
  expect parts(:camera, 320, 360) == (rect(0, 90, 320, 180), window)
  expect parts(:camera, 320, 361) == (rect(0, 0, 320, 361), rect(90, 20, 160, 180))
  expect parts(:camera, 720, 1280) == (rect(0, 0, 720, 1280), rect(118, 20, 102, 180))
}

test "a screen is padded" {
  expect parts(:screen, 1024, 768) == (rect(0, 0, 1024, 768), rect(50, 20, 240, 180))
  expect parts(:screen, 3440, 1440) == (rect(0, 0, 3440, 1440), rect(10, 42, 320, 134))
  expect parts(:screen, max_side, 1) == (rect(0, 0, max_side, 1), rect(10, 108, 320, 2))
}

test "nobody is stretched by more than rounding" (content: Content, width: Side, height: Side) {
  (source, target) = parts(content, width, height)
  expect target.width == window.width or target.height == window.height

  // A side may be off by one pixel of the source, or two of the target.
  stretch = (source.width * target.height - target.width * source.height).abs()
  expect stretch <= max(target.width, 2 * max(source.width, source.height))
}
