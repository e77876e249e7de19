// Puts the longest sides, the most callers, the fullest strip, a very large screen and calls on
// several threads through the built package.

import gallery { Channel, Color, Content, Frame, Gallery, Picture, Rect, Shape, Style }
import parallel

const longest = 65_536
const green = Color { luma: 150, blue: 44, red: 21 }
const borderless = Style { border_width: 0 }

fn check(holds: Bool, what: Str) {
  if not holds { panic("expected that {what}") }
}

fn is_all(picture: Picture, color: Color) -> Bool {
  picture.luma.samples.all(sample => sample == color.luma)
    and picture.blue.samples.all(sample => sample == color.blue)
    and picture.red.samples.all(sample => sample == color.red)
}

// The one tile is the whole picture.
fn show(width: Int, height: Int, take picture: Picture, content: Content) -> Gallery {
  var call = Gallery(width, height, Shape { width, height }, borderless)
  call.join(0)
  _ = call.submit(0, Frame { picture, timestamp: 0, content })
  _ = call.compose()
  call
}

fn longest_sides() {
  for (width, height) in [(2, 2), (longest, 2), (2, longest), (640, 360)] {
    for (from_width, from_height) in [
      (1, 1),
      (longest, 1),
      (1, longest),
      (longest - 1, 3),
      (longest, 64),
    ] {
      for content in Content.all {
        call = show(width, height, Picture.filled(from_width, from_height, green), content)
        middle = call.picture().color_at((width - 1) / 2, (height - 1) / 2)
        check(middle == green, "{from_width}x{from_height} shows in {width}x{height}")
      }
    }
  }
}

fn most_callers() {
  var call = Gallery(640, 360, Shape { width: 1, height: 1 })
  check(call.capacity() == 320 * 180, "there's room for a caller in every 2 by 2 pixels")
  for id in 0..call.capacity() {
    call.join(id)
    _ = call.submit(id, Frame { picture: Picture.filled(3, 3, green), timestamp: 0 })
  }

  check(call.compose().repainted.size == call.capacity(), "everyone is painted")
  check(is_all(call.picture(), green), "the callers cover the picture")
  call.set_muted(12_345, true)
  check(call.compose().changed_blocks.size == 1, "one badge changes one block")

  call.set_muted(12_345, false)
  for id in 0..call.capacity() { call.blank(id) }
  check(call.compose().repainted.size == call.capacity(), "everyone is blanked")
  check(is_all(call.picture(), Style {}.padding), "nothing is left of anyone's video")

  for id in 0..call.capacity() {
    call.blank(id, as_of: 10)
    _ = call.submit(id, Frame { picture: Picture.filled(3, 3, green), timestamp: 10 })
  }

  check(call.compose().repainted == [], "nobody's late frame is shown")
}

// Everyone is listed twice, last to first, and the strip has no limit but its size.
fn fullest_strip() {
  var call = Gallery(640, 360, Shape { width: 1, height: 1 }, borderless), listed = List<Int>()
  for id in 0..call.capacity() {
    call.join(id)
    _ = call.submit(id, Frame { picture: Picture.filled(3, 3, green), timestamp: 0 })
    listed.extend([id, id])
  }

  listed.reverse()
  call.set_spotlight(0, Int.max_value(), listed)
  check(
    call.compose().repainted == [0] + List.filled_by(64 * 180, at => call.size() - 1 - at),
    "the strip has a listed caller in every 2 by 2 pixels",
  )
  check(is_all(call.picture(), green), "the spotlight and the strip cover the picture")
  call.end_spotlight()
  check(call.compose().changed_blocks == [], "the plain grid looks the same")
}

fn longest_strips() {
  for (width, height) in [(longest, 2), (2, longest)] {
    var call = Gallery(width, height, Shape { width: 1, height: 1 }, borderless)
    for id in 0..call.capacity() {
      call.join(id)
      picture = if id == 0 {
        Picture.filled(width, height, green)
      } else {
        Picture.filled(1, 1, green)
      }

      _ = call.submit(id, Frame { picture, timestamp: 0 })
    }

    call.set_spotlight(0, Int.max_value())
    check(call.compose().repainted.size == 1 + 6553, "a strip of 13,106 pixels is full")
    check(is_all(call.picture(), green), "the tiles cover {width}x{height}")
  }
}

// The frame loses just half to fill the tile shape, which takes the middle half of the picture.
fn longest_spotlights() {
  for is_wide in [true, false] {
    (width, height) = if is_wide { (longest, 64) } else { (64, longest) }
    (across, down) = if is_wide { (longest, 128) } else { (128, longest) }
    var call = Gallery(width, height, Shape { width: across, height: down }, borderless)
    call.join(0)
    picture = Picture.filled(min(2 * across, longest), min(2 * down, longest), green)
    _ = call.submit(0, Frame { picture, timestamp: 0 })
    call.set_spotlight(0)
    _ = call.compose()
    shown = call.picture().luma.samples.count(sample => sample == green.luma)
    check(2 * shown == width * height, "a camera fills the tile shape in {width}x{height}")
  }
}

// Shrinking by 4 turns each square of the screen into one pixel, so every answer is known.
fn large_screen() {
  (width, height) = (7680, 4320)
  luma = List.filled_by(width * height, at => shade(at % width / 4, at / width / 4))
  color = List.filled(width * height / 4, u8(128))
  var call = show(width / 4, height / 4, Picture(width, height, luma, color, color), :screen)
  for y in 0..height / 4 {
    for x, sample in call.picture().luma.row(y) {
      check(sample == shade(x, y), "every square of the screen is in its place")
    }
  }

  call.blank(0)
  _ = call.compose()
  check(is_all(call.picture(), borderless.padding), "nothing is left of the screen")
}

fn shade(x: Int, y: Int) -> u8 { u8((7 * x + 13 * y) % 251) }

// `stet test` runs parallel loops in order, so this is where threads really share a picture.
fn calls_side_by_side() {
  alone = play()
  check(parallel.filled_by(6, _ => play()).all(other => other == alone), "calls don't interfere")
}

// Each frame is the size of its tile, so it has to be shown exactly as it is.
fn play() -> List<List<Rect>> {
  var call = Gallery(1920, 1080, style: borderless), changes = List<List<Rect>>()
  for id in 0..9 {
    call.join(id) catch e { panic("{e}") }
  }

  for tick in 0..4 {
    for id in tick..9 {
      luma = List.filled_by(640 * 360, at => shade(at % 640 + id + tick, at / 640))
      color = luma[..320 * 180]
      picture = Picture(640, 360, luma, copy color, copy color) catch e { panic("{e}") }
      _ = call.submit(id, Frame { picture, timestamp: tick }) catch e { panic("{e}") }
    }

    changes.push(call.compose().changed_blocks)
    for tile in call.tiles() {
      frame = call.frame_of(tile.caller) else panic("everyone has sent a frame")
      for channel in Channel.all {
        (x, top) = (tile.area.x / channel.step, tile.area.y / channel.step)
        (sent, shown) = (frame.picture.plane(channel), call.picture().plane(channel))
        for y in 0..sent.height {
          check(shown.row(top + y)[x..][..sent.width] == sent.row(y), "every row is in its place")
        }
      }
    }
  }

  changes
}

fn main() {
  calls_side_by_side()
  longest_sides()
  most_callers()
  fullest_strip()
  longest_strips()
  longest_spotlights()
  large_screen()
}
