// The spotlight, as a service sees it.

import ../gallery { CallerId, Color, Frame, Gallery, Picture, Rect, Shape, Style }

const green = Color { luma: 150, blue: 44, red: 21 }
const blue = Color { luma: 60, blue: 220, red: 110 }
const square = Shape { width: 1, height: 1 }

// Callers 1 to `count` have joined, and a picture has been made.
fn call_of(count: Int, take call: Gallery = Gallery(1280, 720)) -> Gallery {
  for id in 1..=count { call.join(id) }
  _ = call.compose()
  call
}

fn three_among_five() -> Gallery {
  var call = call_of(5)
  call.set_spotlight(3)
  _ = call.compose()
  call
}

fn ten_among_ten(strip_limit: Int) -> Gallery {
  var call = call_of(10)
  call.set_spotlight(10, strip_limit, first_in_strip: [9, 10, 9, 7])
  _ = call.compose()
  call
}

fn flat(color: Color, timestamp: Int) -> Frame {
  Frame { picture: Picture.filled(32, 18, color), timestamp }
}

fn shown(call: Gallery) -> List<CallerId> { call.tiles().map(tile => tile.caller) }

// Each tile's x, y, width and height.
fn areas(call: Gallery) -> List<(Int, Int, Int, Int)> {
  call.tiles().map(tile => (tile.area.x, tile.area.y, tile.area.width, tile.area.height))
}

fn samples(call: Gallery) -> List<u8> {
  picture = call.picture()
  picture.luma.samples + picture.blue.samples + picture.red.samples
}

fn changes_nothing(edit call: Gallery) -> Bool {
  update = call.compose()
  update.repainted == [] and update.changed_blocks == []
}

// The smallest rectangle around the pixels of an area whose brightness passes a test.
fn bounds(picture: Picture, area: Rect, is_wanted: fn(u8) -> Bool) -> Rect {
  var left = area.right(), top = area.bottom(), right = 0, bottom = 0
  for y in area.y..area.bottom() {
    row = picture.luma.row(y)
    for x in area.x..area.right() {
      if not is_wanted(row[x]) { continue }
      (left, top, right, bottom) = (min(left, x), min(top, y), max(right, x + 1), y + 1)
    }
  }

  Rect { x: left, y: top, width: right - left, height: bottom - top }
}

// How wide the badge is, in a tile that otherwise has just one color inside its border.
fn badge_width(call: Gallery, index: Int, behind: Color) -> Int {
  style = Style {}
  area = call.tiles()[index].area
  bounds(call.picture(), area, luma => luma != behind.luma and luma != style.border.luma).width
}

test "the spotlight's caller is large, and the others are in a strip" {
  call = three_among_five()
  expect call.spotlight() == 3 and shown(call) == [3, 1, 2, 4, 5]
  expect areas(call) == [(0, 0, 1024, 720)] + [72, 216, 360, 504].map(y => (1024, y, 256, 144))
}

test "a screen is shown whole in the spotlight" {
  var call = three_among_five()
  slides = Picture.filled(1920, 1080, green)
  expect call.submit(3, Frame { picture: slides, timestamp: 0, content: :screen }) == :kept
  expect call.compose().repainted == [3]
  expect bounds(call.picture(), call.tiles()[0].area, luma => luma == green.luma)
    == Rect { x: 2, y: 72, width: 1020, height: 574 }
}

test "each tile has a badge of its own size" {
  var call = three_among_five()
  call.set_muted(3, true)
  call.set_muted(1, true)
  expect call.compose().repainted == [3, 1]
  expect badge_width(call, 0, Style {}.padding) == 64
  expect badge_width(call, 1, Style {}.padding) == 22
}

test "moving the spotlight repaints just the tiles that change hands" {
  var call = three_among_five()
  call.set_spotlight(2)
  expect shown(call) == [2, 1, 3, 4, 5] and call.compose().repainted == [2, 3]

  call.end_spotlight()
  expect call.spotlight() is none
  call.set_spotlight(2)
  expect changes_nothing(edit call)
}

test "a request that names a stranger is refused, and changes nothing" {
  var call = three_among_five()
  call.set_spotlight(2)
  _ = call.compose()
  expect call.set_spotlight(99) fails :unknown_caller(99)
  expect call.set_spotlight(1, first_in_strip: [4, 99]) fails :unknown_caller(99)
  expect call.set_spotlight(1, 0, [98, 99]) fails :unknown_caller(98)
  expect call.set_spotlight(97, 0, [98]) fails :unknown_caller(97)
  expect call.spotlight() == 2 and shown(call) == [2, 1, 3, 4, 5] and changes_nothing(edit call)
}

test "nobody has the spotlight at first, and ending it then does nothing" {
  var call = call_of(each(0, 3))
  expect call.spotlight() is none
  call.end_spotlight()
  expect changes_nothing(edit call)
}

test "listed callers come first in the strip, which stops at its limit" {
  call = ten_among_ten(5)
  expect shown(call) == [10, 9, 7, 1, 2, 3] and call.size() == 10
  expect areas(call)[1..] == [0, 144, 288, 432, 576].map(y => (1024, y, 256, 144))

  roomy = ten_among_ten(each(20, Int.max_value()))
  expect shown(roomy) == [10, 9, 7, 1, 2, 3, 4, 5, 6, 8]
  expect areas(roomy)[1..] == List.filled_by(9, at => (1080, 80 * at, 142, 80))
}

test "a request replaces the last one whole" {
  var call = ten_among_ten(20)
  call.set_spotlight(10)
  expect shown(call) == [10, 1, 2, 3, 4, 5]
}

test "a caller without a tile still sends and mutes, which shows once they have one" {
  var call = ten_among_ten(5)
  expect call.submit(4, flat(green, 5)) == :kept
  expect call.submit(4, flat(blue, 3)) == :stale
  call.set_muted(4, true)
  expect changes_nothing(edit call)

  call.leave(1)
  expect shown(call) == [10, 9, 7, 2, 3, 4] and call.compose().repainted == [2, 3, 4]
  expect call.picture().color_at(1152, 648) == green and badge_width(call, 5, green) == 22
}

test "a listed caller who leaves drops off the list for good" {
  var call = ten_among_ten(5)
  call.leave(1)
  call.leave(9)
  call.join(9)
  expect shown(call) == [10, 7, 2, 3, 4, 5]
}

test "getting the same tile back counts as something new" {
  var call = three_among_five()
  before = samples(call)
  call.set_spotlight(3, strip_limit: 0)
  expect shown(call) == [3] and areas(call) == [(0, 0, 1280, 720)]
  expect call.compose().repainted == [3]

  call.set_spotlight(3)
  expect call.compose().repainted == [3, 1, 2, 4, 5] and samples(call) == before
}

test "the spotlight ends for good when its caller leaves" {
  var call = three_among_five()
  call.leave(3)
  call.join(3)
  _ = call.compose()
  expect call.spotlight() is none and shown(call) == [1, 2, 4, 5, 3]
  corners = [(0, 120), (426, 120), (852, 120), (214, 360), (640, 360)]
  expect areas(call) == corners.map(((x, y)) => (x, y, 426, 240))

  // Nobody has sent anything, so any call of five looks like this, background and all.
  expect samples(call) == samples(call_of(5))
}

test "the strip's place follows the picture's proportions" {
  upright = Shape { width: 9, height: 16 }
  (blank, expected) = each(
    (Gallery(640, 480), [(0, 0, 640, 384), (150, 384, 170, 96), (320, 384, 170, 96)]),
    (
      Gallery(720, 1280, upright),
      [(0, 0, 720, 1024), (216, 1024, 144, 256), (360, 1024, 144, 256)],
    ),
    (Gallery(1280, 720, square), [(0, 0, 1024, 720), (1024, 104, 256, 256), (1024, 360, 256, 256)]),
  )
  var call = call_of(3, blank)
  call.set_spotlight(1)
  expect shown(call) == [1, 2, 3] and areas(call) == expected
}

test "the spotlight doesn't affect who may join, and the strip shows those it has room for" {
  var call = call_of(1, Gallery(10, 4, square))
  call.set_spotlight(1)
  expect areas(call) == [(0, 0, 10, 4)]
  for id in 2..=10 {
    call.join(id)
    _ = call.compose()
  }

  expect call.join(11) fails :full(10)
  expect shown(call) == [1, 2, 3] and areas(call) == [(0, 0, 8, 4), (8, 0, 2, 2), (8, 2, 2, 2)]

  var narrow = call_of(3, Gallery(8, 4, square))
  narrow.set_spotlight(1)
  expect narrow.compose().repainted == [1] and areas(narrow) == [(0, 0, 8, 4)]
}
