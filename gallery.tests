import ./tests/calls { areas, bounds, call_of, changes, samples_of, send, shown }
import ./tests/samples { flat, rect, screen, white, white_camera }

const ann = 7
const bo = -3
const cy = 1_000_000

fn gray(luma: u8) -> Color { Color { luma, blue: 128, red: 128 } }

fn gallery_of(ids: [CallerId]) -> Gallery {
  var gallery = Gallery(128, 72)
  for id in ids { gallery.join(id) }
  gallery
}

test "an older frame never replaces a newer one, and nor does a repeat" {
  var gallery = gallery_of([ann])
  expect gallery.submit(ann, flat(gray(1), 5)) == :kept
  expect gallery.submit(ann, flat(gray(2), each(Int.min_value(), 4, 5))) == :stale
  expect gallery.frame_of(ann)?.picture.color_at(0, 0) == gray(1)
  expect gallery.submit(ann, flat(gray(3), each(6, Int.max_value()))) == :kept
  expect gallery.frame_of(ann)?.picture.color_at(0, 0) == gray(3)
}

test "each caller has their own clock, which starts again when they rejoin" {
  var gallery = gallery_of([ann, bo])
  expect gallery.submit(ann, flat(gray(1), Int.max_value())) == :kept
  expect gallery.submit(bo, flat(gray(2), Int.min_value())) == :kept
  gallery.leave(ann)
  gallery.join(ann)
  expect gallery.frame_of(ann) is none
  expect gallery.submit(ann, flat(gray(3), 0)) == :kept
}

test "a frame that arrives after its caller has left doesn't bring them back" {
  var gallery = gallery_of([ann, bo])
  gallery.leave(ann)
  expect gallery.submit(ann, flat(gray(1), 1)) fails :unknown_caller(7)
  expect gallery.leave(ann) fails :unknown_caller(7)
  expect gallery.size() == 1 and gallery.has(bo)
}

test "nobody joins twice, or when there's no room" {
  var gallery = Gallery(4, 2, Shape { width: 1, height: 1 })
  gallery.join(ann)
  expect gallery.join(ann) fails :already_joined(7)
  gallery.join(bo)
  expect gallery.join(cy) fails :full(2)
}

test "a full picture has room again once someone leaves, and not once they're blanked" {
  var gallery = call_of(2, call: Gallery(4, 2, Shape { width: 1, height: 1 }))
  expect gallery.join(1) fails :already_joined(1)
  gallery.blank(1)
  expect gallery.join(3) fails :full(2)

  gallery.leave(1)
  gallery.join(3)
  expect shown(gallery) == [2, 3] and areas(gallery) == [(0, 0, 2, 2), (2, 0, 2, 2)]
}

test "a refusal says what's wrong" {
  expect "{Refusal.unknown_caller(7)}" == "caller 7 isn't in the gallery"
  expect "{Refusal.already_joined(7)}" == "caller 7 is already in the gallery"
  expect "{Refusal.full(2)}" == "the picture only has room for 2 callers"
}

fn Gallery.color_of(edit self, id: CallerId) -> Color {
  area = @tiles().first_where(tile => tile.caller == id)?.area else panic("no such caller")
  _ = @compose()
  @picture().color_at(area.x + area.width / 2, area.y + area.height / 2)
}

test "the first picture is all new, even if it's empty" {
  var gallery = gallery_of([])
  expect gallery.compose().changed_blocks.size == 8 * 5
  expect gallery.picture().color_at(127, 71) == Style {}.background
}

test "the picture is in the style's colors, with a border that's thinned to fit" {
  style = Style {
    background: Color { luma: 1, blue: 2, red: 3 },
    border: Color { luma: 4, blue: 5, red: 6 },
    padding: Color { luma: 7, blue: 8, red: 9 },
    border_width: 100,
  }

  var gallery = Gallery(1280, 720, style: style)
  for id in [1, 2] { gallery.join(id) }
  send(edit gallery, 1, white_camera(100))
  for channel in Channel.all {
    plane = gallery.picture().plane(channel)
    expect plane.samples.all(sample => sample == style.background.sample(channel))
  }

  expect gallery.compose().changed_blocks.size == 3600
  picture = gallery.picture()
  expect picture.color_at(0, 179) == style.background
  for (x, y) in [(0, 180), (89, 360), (729, 360)] { expect picture.color_at(x, y) == style.border }
  expect picture.color_at(90, 360) == white and picture.color_at(730, 360) == style.padding
}

test "the tiles change at once, and the picture only when it's next made" {
  var gallery = call_of(4, senders: [1, 2, 3, 4])
  before = samples_of(gallery)
  gallery.blank(2, as_of: 110)
  gallery.set_muted(3, true)
  gallery.leave(4)
  gallery.set_spotlight(1)
  expect samples_of(gallery) == before and shown(gallery) == [1, 2, 3]
  expect areas(gallery) == [(0, 0, 1024, 720), (1024, 216, 256, 144), (1024, 360, 256, 144)]
  expect gallery.compose().repainted == [1, 2, 3]
}

test "a late caller keeps their last frame, and isn't repainted" {
  var gallery = gallery_of([ann, bo])
  send(edit gallery, ann, flat(gray(10), 1))
  send(edit gallery, bo, flat(gray(20), 1))
  expect gallery.compose().repainted == [ann, bo]

  send(edit gallery, bo, flat(gray(30), 2))
  expect gallery.submit(ann, flat(gray(40), 0)) == :stale
  expect gallery.compose().repainted == [bo]
  expect gallery.color_of(ann) == gray(10) and gallery.color_of(bo) == gray(30)

  update = gallery.compose()
  expect update.repainted == [] and update.changed_blocks == []
}

test "a late caller's frame moves with their tile" {
  var gallery = gallery_of([ann])
  send(edit gallery, ann, flat(gray(10), 1))
  _ = gallery.compose()
  gallery.join(bo)
  expect gallery.color_of(ann) == gray(10) and gallery.color_of(bo) == Style {}.padding
}

test "a newcomer only repaints the tiles that move" {
  var gallery = gallery_of([ann, bo, cy])
  _ = gallery.compose()
  gallery.join(4)
  expect gallery.compose().repainted == [cy, 4]
}

test "nothing is left of a caller who has gone" {
  var gallery = gallery_of([ann])
  send(edit gallery, ann, flat(gray(10), 1))
  _ = gallery.compose()

  // They come back before the next picture, to the same tile and with the same timestamp.
  gallery.leave(ann)
  gallery.join(ann)
  send(edit gallery, ann, flat(gray(20), 1))
  expect gallery.color_of(ann) == gray(20)

  gallery.leave(ann)
  _ = gallery.compose()
  expect gallery.picture().luma.samples.all(luma => luma == Style {}.background.luma)
}

test "a pointer that appears on a screen changes one block" {
  var gallery = gallery_of([ann])
  var luma = List.filled(248 * 136, u8(200))
  color = List.filled(124 * 68, u8(128))
  send(edit gallery, ann, Frame {
    picture: Picture(248, 136, luma, color, color),
    timestamp: 1,
    content: :screen,
  })

  _ = gallery.compose()

  luma[40 * 248 + 70] = 0
  send(edit gallery, ann, Frame {
    picture: Picture(248, 136, luma, color, color),
    timestamp: 2,
    content: :screen,
  })

  expect gallery.compose().changed_blocks == [Rect { x: 32, y: 16, width: 16, height: 16 }]
}

test "muting a late caller changes just the badge's blocks, and unmuting restores them" {
  var gallery = gallery_of([ann])
  send(edit gallery, ann, flat(gray(10), 1))
  _ = gallery.compose()
  before = copy gallery.picture().luma.samples

  gallery.set_muted(ann, true)
  corners = gallery.compose().changed_blocks.map(block => (block.x, block.y))
  expect corners == [(0, 48), (16, 48), (0, 64), (16, 64)]
  expect gallery.is_muted(ann) and gallery.picture().color_at(7, 58).red > 200

  gallery.set_muted(ann, false)
  expect gallery.compose().changed_blocks.size == 4
  expect gallery.picture().luma.samples == before
  expect gallery.set_muted(bo, true) fails :unknown_caller(-3)
}

test "the badge lies over a screen, until its caller is unmuted" {
  var gallery = call_of(1)
  send(edit gallery, 1, screen(white, 100))
  _ = gallery.compose()
  video = rect(4, 2, 1272, 716)
  expect bounds(gallery.picture(), rect(0, 0, 1280, 720), luma => luma == white.luma) == video
  before = samples_of(gallery)

  gallery.set_muted(1, true)
  expect changes(edit gallery) == ([1], 20)
  expect bounds(gallery.picture(), video, luma => luma != white.luma) == rect(18, 638, 64, 64)

  gallery.set_muted(1, false)
  _ = gallery.compose()
  expect samples_of(gallery) == before
}

test "a mute that's undone before the next picture repaints nothing" {
  var gallery = gallery_of([ann])
  _ = gallery.compose()
  gallery.set_muted(ann, true)
  gallery.set_muted(ann, false)
  expect gallery.compose().repainted == []
}

test "callers share a plan, which is dropped once nobody uses it" {
  var gallery = gallery_of([ann, bo, cy])
  for id in [ann, bo, cy] { send(edit gallery, id, flat(gray(10), 0)) }
  _ = gallery.compose()
  expect gallery.display.plans.size == 1

  for side in 1..20 {
    send(edit gallery, bo, Frame { picture: Picture.filled(side, side, gray(20)), timestamp: side })
    expect gallery.color_of(bo) == gray(20) and gallery.display.plans.size == 2
  }

  for id in [ann, bo, cy] { gallery.leave(id) }
  _ = gallery.compose()
  expect gallery.display.plans.is_empty()
}

test "no plan is kept for a blanked caller" {
  var gallery = gallery_of([ann])
  send(edit gallery, ann, flat(gray(10), 0))
  _ = gallery.compose()
  gallery.blank(ann)
  _ = gallery.compose()
  expect gallery.display.plans.is_empty()
}

test "a frame of one row may have any stride" {
  var gallery = gallery_of([ann])
  (luma, color) = (List.filled(200, u8(9)), List.filled(100, u8(128)))
  picture = Picture(200, 1, luma, color, color, 1 << 56, 1 << 56)
  send(edit gallery, ann, Frame { picture, timestamp: 0 })
  _ = gallery.compose()
  expect gallery.picture().color_at(64, 34) == gray(9)
}

test "no plan is kept for a caller without a tile" {
  var gallery = gallery_of([ann, bo, cy])
  send(edit gallery, bo, flat(gray(10), 0))
  gallery.set_spotlight(ann, 1)
  _ = gallery.compose()
  expect gallery.display.plans.size == 1

  gallery.set_spotlight(ann, 1, [cy])
  _ = gallery.compose()
  expect gallery.display.plans.is_empty()
}

test "planes of 1,088 rows are refused until they're cut to 1,080, as README.md shows" {
  (luma_stride, color_stride) = each((1920, 960), (2048, 1024))
  var luma = List.filled(luma_stride * 1088, u8(9))
  var color = List.filled(color_stride * 544, u8(128))
  expect Picture(1920, 1080, luma, color, color, luma_stride, color_stride) fails BadPlane { .. }

  luma.truncate(luma_stride * 1080)
  color.truncate(color_stride * 540)
  picture = Picture(1920, 1080, luma, color, color, luma_stride, color_stride)
  expect picture.color_at(1919, 1079) == gray(9)
}
