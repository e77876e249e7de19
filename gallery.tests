const ann = 7
const bo = -3
const cy = 1_000_000

fn gray(luma: u8) -> Color { Color { luma, blue: 128, red: 128 } }

fn flat(color: Color, timestamp: Int) -> Frame {
  Frame { picture: Picture.filled(32, 18, color), timestamp }
}

fn gallery_of(ids: [CallerId]) -> Gallery {
  var gallery = Gallery(128, 72)
  for id in ids { gallery.join(id) }
  gallery
}

test "an older frame never replaces a newer one, and nor does a repeat" {
  var gallery = gallery_of([ann])
  expect gallery.submit(ann, flat(gray(1), 5)) == :kept
  expect gallery.submit(ann, flat(gray(2), each(Int.min_value(), 4, 5))) == :stale
  expect gallery.frame_of(ann)?.picture.color_at(0, 0) == gray(1)
  expect gallery.submit(ann, flat(gray(3), each(6, Int.max_value()))) == :kept
  expect gallery.frame_of(ann)?.picture.color_at(0, 0) == gray(3)
}

test "each caller has their own clock, which starts again when they rejoin" {
  var gallery = gallery_of([ann, bo])
  expect gallery.submit(ann, flat(gray(1), Int.max_value())) == :kept
  expect gallery.submit(bo, flat(gray(2), Int.min_value())) == :kept
  gallery.leave(ann)
  gallery.join(ann)
  expect gallery.frame_of(ann) is none
  expect gallery.submit(ann, flat(gray(3), 0)) == :kept
}

test "a frame that arrives after its caller has left doesn't bring them back" {
  var gallery = gallery_of([ann, bo])
  gallery.leave(ann)
  expect gallery.submit(ann, flat(gray(1), 1)) fails :unknown_caller(7)
  expect gallery.leave(ann) fails :unknown_caller(7)
  expect gallery.size() == 1 and gallery.has(bo)
}

test "nobody joins twice, or when there's no room" {
  var gallery = Gallery(4, 2, Shape { width: 1, height: 1 })
  gallery.join(ann)
  expect gallery.join(ann) fails :already_joined(7)
  gallery.join(bo)
  expect gallery.join(cy) fails :full(2)
}

test "a refusal says what's wrong" {
  expect "{Refusal.unknown_caller(7)}" == "caller 7 isn't in the gallery"
  expect "{Refusal.already_joined(7)}" == "caller 7 is already in the gallery"
  expect "{Refusal.full(2)}" == "the picture only has room for 2 callers"
}
