// Helpers that set a call up and read it back, as a service would.

import ../gallery { CallerId, Color, Frame, Gallery, Picture, Rect, Style }
import ./samples { white_camera }

// Callers 1 to `count` have joined, the senders have each sent a white frame with timestamp 100,
// and a picture has been made.
pub fn call_of(
  count: Int,
  senders: [CallerId] = [],
  take call: Gallery = Gallery(1280, 720),
) -> Gallery {
  for id in 1..=count { call.join(id) }
  for id in senders { send(edit call, id, white_camera(100)) }
  _ = call.compose()
  call
}

pub fn send(edit call: Gallery, id: CallerId, take frame: Frame) {
  expect call.submit(id, frame) == :kept
}

// Makes a picture, and returns who was repainted and how many blocks changed.
pub fn changes(edit call: Gallery) -> (List<CallerId>, Int) {
  update = call.compose()
  (update.repainted, update.changed_blocks.size)
}

// Each tile's caller.
pub fn shown(call: Gallery) -> List<CallerId> { call.tiles().map(tile => tile.caller) }

// Each tile's x, y, width and height.
pub fn areas(call: Gallery) -> List<(Int, Int, Int, Int)> {
  call.tiles().map(tile => (tile.area.x, tile.area.y, tile.area.width, tile.area.height))
}

pub fn samples_of(call: Gallery) -> List<u8> {
  picture = call.picture()
  picture.luma.samples + picture.blue.samples + picture.red.samples
}

// The smallest rectangle around the pixels of an area whose brightness passes a test.
pub fn bounds(picture: Picture, area: Rect, is_wanted: fn(u8) -> Bool) -> Rect {
  var left = area.right(), top = area.bottom(), right = 0, bottom = 0
  for y in area.y..area.bottom() {
    row = picture.luma.row(y)
    for x in area.x..area.right() {
      if not is_wanted(row[x]) { continue }
      (left, top, right, bottom) = (min(left, x), min(top, y), max(right, x + 1), y + 1)
    }
  }

  Rect { x: left, y: top, width: right - left, height: bottom - top }
}

// Where a tile's badge is, if the tile otherwise has just one color inside its border.
pub fn badge_area(call: Gallery, index: Int, behind: Color = Style {}.padding) -> Rect {
  area = call.tiles()[index].area
  bounds(call.picture(), area, luma => luma != behind.luma and luma != Style {}.border.luma)
}
