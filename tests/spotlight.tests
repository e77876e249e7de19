// The spotlight, as a service sees it.

import ../gallery { Color, Content, Frame, Gallery, Picture, Rect, Shape, Style }
import ./calls { areas, badge_area, bounds, call_of, changes, samples_of, send, shown }
import ./samples { flat, rect, screen, white }

const green = Color { luma: 150, blue: 44, red: 21 }
const blue = Color { luma: 60, blue: 220, red: 110 }
const square = Shape { width: 1, height: 1 }

fn three_among_five() -> Gallery {
  var call = call_of(5)
  call.set_spotlight(3)
  _ = call.compose()
  call
}

fn ten_among_ten(strip_limit: Int) -> Gallery {
  var call = call_of(10)
  call.set_spotlight(10, strip_limit, first_in_strip: [9, 10, 9, 7])
  _ = call.compose()
  call
}

test "the spotlight's caller is large, and the others are in a strip" {
  call = three_among_five()
  expect call.spotlight() == 3 and shown(call) == [3, 1, 2, 4, 5]
  expect areas(call) == [(0, 0, 1024, 720)] + [72, 216, 360, 504].map(y => (1024, y, 256, 144))
}

test "a screen is shown whole in the spotlight" {
  var call = three_among_five()
  send(edit call, 3, screen(green, 0))
  expect call.compose().repainted == [3]
  expect bounds(call.picture(), call.tiles()[0].area, luma => luma == green.luma)
    == Rect { x: 2, y: 72, width: 1020, height: 574 }
}

test "each tile has a badge of its own size" {
  var call = three_among_five()
  call.set_muted(3, true)
  call.set_muted(1, true)
  expect call.compose().repainted == [3, 1]
  expect badge_area(call, 0).width == 64
  expect badge_area(call, 1).width == 22
}

test "moving the spotlight repaints just the tiles that change hands" {
  var call = three_among_five()
  call.set_spotlight(2)
  expect shown(call) == [2, 1, 3, 4, 5] and call.compose().repainted == [2, 3]

  call.end_spotlight()
  expect call.spotlight() is none
  call.set_spotlight(2)
  expect changes(edit call) == ([], 0)
}

test "a request that names a stranger is refused, and changes nothing" {
  var call = three_among_five()
  call.set_spotlight(2)
  _ = call.compose()
  expect call.set_spotlight(99) fails :unknown_caller(99)
  expect call.set_spotlight(1, first_in_strip: [4, 99]) fails :unknown_caller(99)
  expect call.set_spotlight(1, 0, [98, 99]) fails :unknown_caller(98)
  expect call.set_spotlight(97, 0, [98]) fails :unknown_caller(97)
  expect call.spotlight() == 2 and shown(call) == [2, 1, 3, 4, 5] and changes(edit call) == ([], 0)
}

test "nobody has the spotlight at first, and ending it then does nothing" {
  var call = call_of(each(0, 3))
  expect call.spotlight() is none
  call.end_spotlight()
  expect changes(edit call) == ([], 0)
}

test "listed callers come first in the strip, which stops at its limit" {
  call = ten_among_ten(5)
  expect shown(call) == [10, 9, 7, 1, 2, 3] and call.size() == 10
  expect areas(call)[1..] == [0, 144, 288, 432, 576].map(y => (1024, y, 256, 144))

  roomy = ten_among_ten(each(20, Int.max_value()))
  expect shown(roomy) == [10, 9, 7, 1, 2, 3, 4, 5, 6, 8]
  expect areas(roomy)[1..] == List.filled_by(9, at => (1080, 80 * at, 142, 80))
}

test "a request replaces the last one whole" {
  var call = ten_among_ten(20)
  call.set_spotlight(10)
  expect shown(call) == [10, 1, 2, 3, 4, 5]
}

test "a caller without a tile still sends and mutes, which shows once they have one" {
  var call = ten_among_ten(5)
  send(edit call, 4, flat(green, 5))
  expect call.submit(4, flat(blue, 3)) == :stale
  call.set_muted(4, true)
  expect changes(edit call) == ([], 0)

  call.leave(1)
  expect shown(call) == [10, 9, 7, 2, 3, 4] and call.compose().repainted == [2, 3, 4]
  expect call.picture().color_at(1152, 648) == green and badge_area(call, 5, green).width == 22
}

test "a listed caller who leaves drops off the list for good" {
  var call = ten_among_ten(5)
  call.leave(1)
  call.leave(9)
  call.join(9)
  expect shown(call) == [10, 7, 2, 3, 4, 5]
}

test "getting the same tile back counts as something new" {
  var call = three_among_five()
  before = samples_of(call)
  call.set_spotlight(3, strip_limit: 0)
  expect shown(call) == [3] and areas(call) == [(0, 0, 1280, 720)]
  expect call.compose().repainted == [3]

  call.set_spotlight(3)
  expect call.compose().repainted == [3, 1, 2, 4, 5] and samples_of(call) == before
}

test "the spotlight ends for good when its caller leaves" {
  var call = three_among_five()
  call.leave(3)
  call.join(3)
  _ = call.compose()
  expect call.spotlight() is none and shown(call) == [1, 2, 4, 5, 3]
  corners = [(0, 120), (426, 120), (852, 120), (214, 360), (640, 360)]
  expect areas(call) == corners.map(((x, y)) => (x, y, 426, 240))

  // Nobody has sent anything, so any call of five looks like this, background and all.
  expect samples_of(call) == samples_of(call_of(5))
}

test "the strip's place follows the picture's proportions" {
  upright = Shape { width: 9, height: 16 }
  (blank, expected) = each(
    (Gallery(640, 480), [(0, 0, 640, 384), (150, 384, 170, 96), (320, 384, 170, 96)]),
    (
      Gallery(720, 1280, upright),
      [(0, 0, 720, 1024), (216, 1024, 144, 256), (360, 1024, 144, 256)],
    ),
    (Gallery(1280, 720, square), [(0, 0, 1024, 720), (1024, 104, 256, 256), (1024, 360, 256, 256)]),
  )
  var call = call_of(3, call: blank)
  call.set_spotlight(1)
  expect shown(call) == [1, 2, 3] and areas(call) == expected
}

test "the spotlight doesn't affect who may join, and the strip shows those it has room for" {
  var call = call_of(1, call: Gallery(10, 4, square))
  call.set_spotlight(1)
  expect areas(call) == [(0, 0, 10, 4)]
  for id in 2..=10 {
    call.join(id)
    _ = call.compose()
  }

  expect call.join(11) fails :full(10)
  expect shown(call) == [1, 2, 3] and areas(call) == [(0, 0, 8, 4), (8, 0, 2, 2), (8, 2, 2, 2)]

  var narrow = call_of(3, call: Gallery(8, 4, square))
  narrow.set_spotlight(1)
  expect narrow.compose().repainted == [1] and areas(narrow) == [(0, 0, 8, 4)]
}

const outside_luma = 0
const inside_luma = 150
const rim_luma = 250

// Sends a frame that's dark outside one part, and brightest along that part's outermost pixels.
fn send_marked(
  edit call: Gallery,
  width: Int,
  height: Int,
  part: Rect,
  content: Content = :camera,
) {
  var luma = List.filled(width * height, u8(outside_luma))
  for y in part.y..part.bottom() {
    edit row = luma[y * width + part.x..][..part.width]
    row.fill(rim_luma)
    if part.y < y < part.bottom() - 1 { row[1..part.width - 1].fill(inside_luma) }
  }

  color = List.filled(width * height / 4, u8(128))
  picture = Picture(width, height, luma, color, color)
  timestamp = (call.frame_of(1)?.timestamp else 0) + 1
  send(edit call, 1, Frame { picture, timestamp, content })
}

// Expects that the first tile shows just the marked part, out to its rim, with padding round it.
fn expect_video(call: Gallery, video: Rect) {
  (picture, tile, style) = (call.picture(), call.tiles()[0].area, Style {})
  window = rect(tile.x + 2, tile.y + 2, tile.width - 4, tile.height - 4)
  expect bounds(picture, tile, luma => luma != style.border.luma) == window
  expect bounds(picture, window, luma => luma != style.padding.luma) == video
  for y in video.y..video.bottom() {
    row = picture.luma.row(y)[video.x..video.right()]
    expect row.all(luma => luma >= inside_luma)
    expect row[0] > inside_luma and row[row.size - 1] > inside_luma
    expect row[row.size / 2] > inside_luma or video.y < y < video.bottom() - 1
  }
}

fn upright_among_square_tiles() -> Gallery {
  var call = call_of(2, call: Gallery(1280, 720, square))
  send_marked(edit call, 720, 1280, rect(0, 280, 720, 720))
  _ = call.compose()
  call
}

test "a camera that the spotlight's tile would pad fills the tile shape instead" {
  var call = upright_among_square_tiles()
  expect_video(call, rect(2, 42, 636, 636))

  call.set_spotlight(1)
  _ = call.compose()
  expect areas(call)[0] == (0, 0, 1024, 720)
  expect_video(call, rect(154, 2, 716, 716))
}

test "two upright cameras with the same frame swap the spotlight without changing a block" {
  var call = call_of(2, call: Gallery(1280, 720, square))
  upright = Frame { picture: Picture.filled(720, 1280, white), timestamp: 100 }
  for id in [1, 2] { send(edit call, id, upright) }
  call.set_spotlight(1)
  _ = call.compose()
  videos = call.tiles().map(tile => bounds(call.picture(), tile.area, luma => luma == white.luma))
  expect videos == [rect(154, 2, 716, 716), rect(1026, 234, 252, 252)]

  call.set_spotlight(2)
  expect changes(edit call) == ([2, 1], 0)
}

test "the badge of a camera that fills the tile shape stays in the corner of the tile" {
  var call = upright_among_square_tiles()
  call.set_spotlight(1)
  call.set_muted(1, true)
  _ = call.compose()

  beside_video = rect(2, 2, 152, 716)
  expect bounds(call.picture(), beside_video, luma => luma != Style {}.padding.luma)
    == rect(18, 638, 64, 64)
}

test "the spotlight still crops no screen, and no camera by more than half" {
  var call = upright_among_square_tiles()
  call.set_spotlight(1)
  _ = call.compose()
  for (content, width, height, part, video) in [
    (Content.camera, 720, 1440, rect(0, 360, 720, 720), rect(154, 2, 716, 716)),
    (Content.camera, 720, 1600, rect(0, 0, 720, 1600), rect(350, 2, 322, 716)),
    (Content.screen, 720, 1280, rect(0, 0, 720, 1280), rect(310, 2, 402, 716)),
    (Content.camera, 1280, 720, rect(127, 0, 1026, 720), rect(2, 2, 1020, 716)),
  ] {
    send_marked(edit call, width, height, part, content)
    expect call.compose().repainted == [1]
    expect_video(call, video)
  }
}

test "a lone square camera stays wide in the spotlight, but for the border and rounding" {
  var call = call_of(1, call: Gallery(2340, 1080))
  send_marked(edit call, 1080, 1080, rect(0, 236, 1080, 607))
  _ = call.compose()
  expect_video(call, rect(212, 2, 1916, 1076))

  call.set_spotlight(1)
  send_marked(edit call, 1080, 1080, rect(0, 236, 1080, 608))
  _ = call.compose()
  expect areas(call) == [(0, 0, 2340, 1080)]
  expect_video(call, rect(214, 2, 1912, 1076))
}

test "a camera that can't fill the tile shape either is shown whole" {
  var call = call_of(2)
  send_marked(edit call, 720, 1280, rect(0, 0, 720, 1280))
  _ = call.compose()
  call.set_spotlight(1)
  _ = call.compose()
  expect_video(call, rect(310, 2, 402, 716))
}

test "the tile shape is filled even if the whole frame would have been wider" {
  var call = call_of(1, call: Gallery(2340, 1080, Shape { width: 9, height: 16 }))
  send_marked(edit call, 1080, 1080, rect(236, 0, 607, 1080))
  call.set_spotlight(1)
  _ = call.compose()
  expect_video(call, rect(868, 2, 604, 1076))
}

test "a frame that's placed differently is repainted, though its tile hasn't moved" {
  var call = call_of(1)
  send_marked(edit call, 640, 720, rect(0, 0, 640, 720))
  _ = call.compose()
  expect_video(call, rect(322, 2, 636, 716))

  send_marked(edit call, 640, 720, rect(0, 179, 640, 361))
  _ = call.compose()
  before = samples_of(call)
  call.set_spotlight(1)
  expect call.compose().repainted == [1] and areas(call) == [(0, 0, 1280, 720)]
  expect_video(call, rect(4, 2, 1272, 716))

  call.end_spotlight()
  expect call.compose().repainted == [1] and samples_of(call) == before
}

test "a tile that looks the same in the spotlight isn't repainted for it" {
  var call = call_of(1)
  if each(false, true) { send(edit call, 1, flat(green, 0)) }
  _ = call.compose()
  call.set_spotlight(1)
  expect changes(edit call) == ([], 0)
  call.end_spotlight()
  expect changes(edit call) == ([], 0)
}
