// Blanking, as a service sees it.

import ../gallery { CallerId, Channel, Frame, Gallery, Rect, Style }
import ./calls { areas, badge_area, call_of, changes, samples_of, send, shown }
import ./samples { screen, white, white_camera }

fn two_blanked_among_four() -> Gallery {
  var call = call_of(4, senders: [1, 2, 3, 4])
  call.blank(2)
  _ = call.compose()
  call
}

fn screen_among_ten() -> Gallery {
  var call = call_of(10)
  call.set_spotlight(10)
  send(edit call, 10, screen(white, 100))
  _ = call.compose()
  call
}

fn tile_samples(call: Gallery, id: CallerId) -> List<u8> {
  area = call.tiles().first_where(tile => tile.caller == id)?.area else panic("no such tile")
  var found = List<u8>()
  for channel in Channel.all {
    step = channel.step
    for y in area.y / step..area.bottom() / step {
      found.extend(call.picture().plane(channel).row(y)[area.x / step..area.right() / step])
    }
  }

  found
}

test "a blanked caller looks as if they had never sent anything" {
  var call = call_of(4, senders: [1, 2, 3, 4])
  call.blank(2)
  expect call.frame_of(2) is none and call.size() == 4

  update = call.compose()
  tile = Rect { x: 640, y: 0, width: 640, height: 360 }
  expect update.repainted == [2] and call.tiles()[1].area == tile
  expect update.changed_blocks.size == 920
  expect update.changed_blocks.all(block => block.overlaps(tile))
  expect samples_of(call) == samples_of(call_of(4, senders: [1, 3, 4]))
}

test "blanking again does nothing, and a newer frame brings the video back" {
  var call = call_of(4, senders: [1, 2, 3, 4])
  before = samples_of(call)
  call.blank(2)
  blanked = call.compose()
  call.blank(2)
  expect changes(edit call) == ([], 0)

  send(edit call, 2, white_camera(200))
  update = call.compose()
  expect update.repainted == [2] and update.changed_blocks == blanked.changed_blocks
  expect samples_of(call) == before
}

test "a screen brings it back too" {
  var call = two_blanked_among_four()
  send(edit call, 2, Frame { ..white_camera(101), content: :screen })
  expect call.compose().repainted == [2] and call.picture().color_at(960, 180) == white
}

test "a delayed or repeated frame doesn't bring the video back" {
  var call = two_blanked_among_four()
  if each(false, true) { call.blank(2) }
  expect call.submit(2, white_camera(each(Int.min_value(), 99, 100))) == :stale
  expect call.frame_of(2) is none and changes(edit call) == ([], 0)
}

test "a frame that was dropped before it was shown still counts as the last" {
  var call = two_blanked_among_four()
  send(edit call, 2, white_camera(200))
  call.blank(2)
  expect call.submit(2, white_camera(150)) == :stale
  send(edit call, 2, white_camera(201))
}

test "any timestamp will do for someone who was blanked with no frame, or has rejoined since" {
  var call = two_blanked_among_four()
  call.leave(2)
  call.join(2)
  if each(false, true) { call.blank(2) }
  send(edit call, 2, white_camera(Int.min_value()))
}

test "a frame that was on its way when the video went off stays hidden" {
  var call = call_of(4, senders: [1, 2, 3, 4])
  before = samples_of(call)
  call.blank(2, as_of: 110)
  expect changes(edit call) == ([2], 920)
  for timestamp in [101, 110] {
    expect call.submit(2, white_camera(timestamp)) == :stale
    expect changes(edit call) == ([], 0) and call.frame_of(2) is none
  }

  send(edit call, 2, white_camera(111))
  expect call.compose().repainted == [2] and samples_of(call) == before
}

test "the time holds for a caller with no frame, and for nobody else, and isn't forgotten" {
  var call = call_of(2)
  call.blank(1, as_of: 50)
  expect changes(edit call) == ([], 0)
  for timestamp in [-7, 50] {
    expect call.submit(1, white_camera(timestamp)) == :stale and changes(edit call) == ([], 0)
  }

  send(edit call, 2, white_camera(-7))
  expect call.compose().repainted == [2]

  call.blank(1, as_of: 20)
  expect changes(edit call) == ([], 0)
  call.blank(1)
  expect changes(edit call) == ([], 0)
  expect call.submit(1, white_camera(50)) == :stale and changes(edit call) == ([], 0)
  send(edit call, 1, white_camera(51))
  expect call.compose().repainted == [1]

  expect call.blank(9, as_of: 50) fails :unknown_caller(9)
  call.join(9)
  _ = call.compose()
  send(edit call, 9, white_camera(1))
}

test "any time drops the frame and lets no stale one in, until its caller rejoins" {
  var call = call_of(1, senders: [1])
  call.blank(1, as_of: 90)
  expect call.compose().repainted == [1] and samples_of(call) == samples_of(call_of(1))
  for timestamp in [95, 100] {
    expect call.submit(1, white_camera(timestamp)) == :stale and changes(edit call) == ([], 0)
  }

  send(edit call, 1, white_camera(101))
  expect call.compose().repainted == [1]

  call.blank(1)
  expect call.compose().repainted == [1]
  call.blank(1, as_of: 300)
  expect changes(edit call) == ([], 0)
  expect call.submit(1, white_camera(300)) == :stale and changes(edit call) == ([], 0)
  send(edit call, 1, white_camera(301))
  expect call.compose().repainted == [1]

  call.blank(1, as_of: Int.max_value())
  expect call.compose().repainted == [1]
  expect call.submit(1, white_camera(Int.max_value())) == :stale and changes(edit call) == ([], 0)

  call.leave(1)
  _ = call.compose()
  call.join(1)
  _ = call.compose()
  send(edit call, 1, white_camera(1))
}

test "the smallest timestamp is a time like any other" {
  var call = call_of(1)
  call.blank(1, as_of: Int.min_value())
  expect call.submit(1, white_camera(Int.min_value())) == :stale
  send(edit call, 1, white_camera(Int.min_value() + 1))
}

test "a blank tile keeps its badge" {
  var call = two_blanked_among_four()
  call.set_muted(3, true)
  _ = call.compose()
  call.blank(3)
  expect call.compose().repainted == [3] and call.is_muted(3)
  expect badge_area(call, 2) == Rect { x: 16, y: 646, width: 58, height: 58 }

  call.set_muted(3, false)
  expect changes(edit call) == ([3], 16) and tile_samples(call, 3) == tile_samples(call, 2)
}

test "only how a tile ends up counts, whatever came between two pictures" {
  var call = two_blanked_among_four()
  send(edit call, 2, white_camera(200))
  call.blank(2)
  expect changes(edit call) == ([], 0)

  call.blank(4)
  send(edit call, 4, white_camera(200))
  expect changes(edit call) == ([4], 0)
}

test "a blank tile stays blank when it moves, and only those in the call can be blanked" {
  var call = two_blanked_among_four()
  blank = tile_samples(call, 2)
  call.leave(1)
  _ = call.compose()
  expect shown(call) == [2, 3, 4]
  expect areas(call) == [(0, 0, 640, 360), (640, 0, 640, 360), (320, 360, 640, 360)]
  expect tile_samples(call, 2) == blank

  expect call.blank(1) fails :unknown_caller(1)
  expect not call.has(1) and changes(edit call) == ([], 0)

  call.join(5)
  _ = call.compose()
  call.blank(5)
  expect changes(edit call) == ([], 0)
}

test "a blanked caller keeps the spotlight" {
  var call = screen_among_ten()
  call.blank(10)
  expect call.spotlight() == 10 and shown(call)[0] == 10 and areas(call)[0] == (0, 0, 1024, 720)
  expect changes(edit call) == ([10], 2368)
}

test "a caller without a tile can be blanked, which shows once they have one" {
  var call = screen_among_ten()
  call.blank(10)
  _ = call.compose()
  send(edit call, 8, white_camera(100))
  expect changes(edit call) == ([], 0)
  call.blank(8)
  expect changes(edit call) == ([], 0)

  call.set_spotlight(10, first_in_strip: [8])
  expect shown(call)[1] == 8 and areas(call)[1] == (1024, 0, 256, 144)
  expect changes(edit call) == ([8, 1, 2, 3, 4], 0)
}

test "a blanked caller keeps their place in the spotlight's list" {
  var call = call_of(4, senders: [3])
  call.set_spotlight(1, first_in_strip: [4, 3])
  call.blank(3)
  expect shown(call) == [1, 4, 3, 2]
}

test "a blank caller who rejoins counts as new, even if their tile looks the same" {
  var call = call_of(4, senders: [1, 2, 3, 4])
  call.blank(4)
  _ = call.compose()
  call.leave(4)
  call.join(4)
  expect changes(edit call) == ([4], 0)

  call.set_muted(4, true)
  badge_blocks = call.compose().changed_blocks
  expect badge_blocks.size == 16

  call.leave(4)
  call.join(4)
  update = call.compose()
  expect not call.is_muted(4) and update.repainted == [4] and update.changed_blocks == badge_blocks
}

test "blanking a caller in a copy of a call leaves the original alone" {
  var original = call_of(4, senders: [1, 2, 3, 4])
  var copied = copy original
  copied.blank(2, as_of: 110)
  expect changes(edit copied) == ([2], 920) and changes(edit original) == ([], 0)
  send(edit original, 2, white_camera(105))
  expect copied.submit(2, white_camera(105)) == :stale
}

test "blanking a caller leaves alone a picture that was passed on to another call" {
  var first = call_of(4, senders: [1, 2, 3, 4])
  var second = call_of(1, call: Gallery(1280, 720, style: Style { border_width: 0 }))
  send(edit second, 1, Frame { picture: first.picture(), timestamp: 100, content: :screen })
  _ = second.compose()
  expect samples_of(second) == samples_of(first)

  first.blank(1)
  _ = first.compose()
  expect changes(edit second) == ([], 0)
}
