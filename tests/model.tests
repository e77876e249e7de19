// Runs generated calls on a gallery, and on a model that draws every picture from nothing. The
// model lays out, remembers, scales, layers and compares by itself. All that it takes from the real
// code is the color of a point of the badge's drawing, which core/badge.tests has a sketch of.

import ../core/badge
import ../core/plain_scaler { plain_scale }
import ../core/samples { noise }
import ../gallery { Channel, Color, Content, Frame, Gallery, Picture, Rect, Shape, Style }
import ./plain_layout { plain_badge_area, plain_place, plain_tiles, plain_window }

type Id = Int where 0 <= it <= 4
type Timestamp = Int where 0 <= it <= 5
type FrameSide = Int where 1 <= it <= 70
type HalfSide = Int where 3 <= it <= 36
type HalfBorder = Int where 0 <= it <= 2

data Shot { width: FrameSide, height: FrameSide, content: Content, timestamp: Timestamp, seed: u8 }

type Step = join(Id) | leave(Id) | mute(Id, Bool) | submit(Id, Shot)

// A picture is composed after each round.
type Round = List<Step> where it.size <= 6
type Rounds = List<Round> where it.size <= 6

data Member { id: Int, frame: Frame? = none, is_muted: Bool = false, is_new: Bool = true }

// Each channel's rows.
type Image = List<List<List<u8>>>

fn take_step(edit gallery: Gallery, edit members: List<Member>, step: Step) {
  match step {
    :join(id) => if members.any(member => member.id == id) {
      expect gallery.join(id) fails :already_joined(_)
    } else {
      gallery.join(id)
      members.push(Member { id })
    }
    :leave(id) => if members.find_where(member => member.id == id) is some(at) {
      gallery.leave(id)
      members.remove(at)
    } else {
      expect gallery.leave(id) fails :unknown_caller(_)
    }
    :mute(id, is_muted) => if edit members.first_where(member => member.id == id) is some(member) {
      gallery.set_muted(id, is_muted)
      member.is_muted = is_muted
    }
    :submit(id, shot) => if edit members.first_where(member => member.id == id) is some(member) {
      picture = noise(shot.width, shot.height, shot.seed, padding: shot.seed % 3)
      frame = Frame { picture, timestamp: shot.timestamp, content: shot.content }
      is_newer = shot.timestamp > (member.frame?.timestamp else -1)
      expect gallery.submit(id, frame) == if is_newer { :kept } else { :stale }
      if is_newer { (member.frame, member.is_new) = (frame, true) }
    }
  }
}

fn fill(edit rows: List<List<u8>>, area: Rect, channel: Channel, color: Color) {
  for y in area.y..area.bottom() {
    for x in area.x..area.right() {
      rows[y / channel.step][x / channel.step] = color.sample(channel)
    }
  }
}

// The mean of 4 by 4 points, each of which shows the badge or what's behind it.
fn under_badge(behind: u8, channel: Channel, x: Int, y: Int, side: Int) -> u8 {
  var total = 0
  for point in 0..16 {
    (across, down) = (4 * x + point % 4, 4 * y + point / 4)
    color = badge.color_at(
      F64(2 * across + 1) / F64(4 * side) - 1.0,
      F64(2 * down + 1) / F64(4 * side) - 1.0,
    )
    total += color?.sample(channel) else behind
  }

  u8((total + 8) / 16)
}

fn draw_tile(
  edit rows: List<List<u8>>,
  channel: Channel,
  tile: Rect,
  member: Member,
  style: Style,
) {
  window = plain_window(tile, style.border_width)
  fill(edit rows, tile, channel, style.border)
  fill(edit rows, window, channel, style.padding)

  step = channel.step
  if member.frame is some(frame) {
    (source, target) =
      plain_place(frame.content, frame.picture.width(), frame.picture.height(), window)
    (width, height) = (target.width / step, target.height / step)
    for y, row in plain_scale(frame.picture.plane(channel), step, source, width, height) {
      for x, sample in row { rows[target.y / step + y][target.x / step + x] = sample }
    }
  }

  if member.is_muted {
    area = plain_badge_area(window)
    side = area.width / step
    for y in 0..side {
      for x in 0..side {
        edit sample = rows[area.y / step + y][area.x / step + x]
        sample = under_badge(sample, channel, x, y, side)
      }
    }
  }
}

fn draw(width: Int, height: Int, tiles: [Rect], members: [Member], style: Style) -> Image {
  Channel.all.map(channel => {
    blank_row = List.filled(width / channel.step, style.background.sample(channel))
    var rows = List.filled(height / channel.step, blank_row)
    for at, member in members { draw_tile(edit rows, channel, tiles[at], member, style) }
    rows
  })
}

fn image_of(picture: Picture) -> Image {
  Channel.all.map(channel => {
    plane = picture.plane(channel)
    List.filled_by(plane.height, y => copy plane.row(y))
  })
}

fn differs_in(block: Rect, before: Image, after: Image) -> Bool {
  for at, channel in Channel.all {
    for y in block.y / channel.step..block.bottom() / channel.step {
      for x in block.x / channel.step..block.right() / channel.step {
        if before[at][y][x] != after[at][y][x] { return true }
      }
    }
  }

  false
}

fn changed_blocks(width: Int, height: Int, last: Image?, image: Image) -> List<Rect> {
  var blocks = List<Rect>()
  for y in 0..height by 16 {
    for x in 0..width by 16 {
      block = Rect { x, y, width: min(16, width - x), height: min(16, height - y) }
      if last is some(before) and not differs_in(block, before, image) { continue }
      blocks.push(block)
    }
  }

  blocks
}

fn check_call(width: Int, height: Int, shape: Shape, style: Style, rounds: [List<Step>]) {
  var gallery = Gallery(width, height, shape, style), members = List<Member>()
  var last_image: Image? = none, last_shown = Map<Int, (Rect, Bool)>()
  for round in rounds {
    for step in round { take_step(edit gallery, edit members, step) }
    update = gallery.compose()
    expect gallery.tiles().map(tile => tile.caller) == members.map(member => member.id)

    tiles = plain_tiles(width, height, shape, members.size) else panic("there's room for everyone")
    expect gallery.tiles().map(tile => tile.area) == tiles
    image = draw(width, height, tiles, members, style)
    expect image_of(gallery.picture()) == image
    expect update.changed_blocks == changed_blocks(width, height, last_image, image)
    last_image = image

    var repainted = List<Int>()
    for at, edit member in members {
      shown = (tiles[at], member.is_muted)
      if member.is_new or last_shown.get(member.id) != shown { repainted.push(member.id) }
      last_shown[member.id] = shown
      member.is_new = false
    }

    expect update.repainted == repainted
  }
}

test "every picture, changed block and repaint agrees with the model" (
  half_width: HalfSide,
  half_height: HalfSide,
  half_border: HalfBorder,
  is_square: Bool,
  rounds: Rounds,
) {
  shape = if is_square { Shape { width: 1, height: 1 } } else { Shape { width: 4, height: 3 } }
  style = Style { border_width: 2 * half_border }

  // Most generated steps would do nothing in an empty call.
  opening: List<Step> = [:join(0), :join(1), :join(2)]
  check_call(2 * half_width, 2 * half_height, shape, style, [opening] + rounds)
}

fn shot(width: Int, height: Int, content: Content, timestamp: Int) -> Shot {
  Shot { width, height, content, timestamp, seed: u8(width + timestamp) }
}

test "so does a call whose tiles are several bands high" {
  check_call(262, 150, Shape { width: 16, height: 9 }, Style {}, [
    [:join(0), :submit(0, shot(70, 53, :camera, 1)), :mute(0, true)],
    [:join(1), :submit(1, shot(69, 70, :screen, 1))],
    [:join(2), :submit(2, shot(21, 70, :camera, 3)), :submit(0, shot(33, 17, :screen, 2))],
    [:submit(2, shot(70, 21, :camera, 2)), :mute(1, true)],
    [:leave(0), :join(3)],
    [:leave(1), :leave(2), :leave(3)],
  ])
}

test "so does a call in which frames keep their size, and only they are repainted" {
  (width, height) = each((70, 40), (21, 70), (70, 9))
  sends = List.filled_by(4, tick => Step.submit(tick / 3, shot(width, height, :camera, tick)))
  check_call(each(132, 420), 236, Shape { width: 16, height: 9 }, Style {}, [
    [:join(0), :mute(0, true), sends[0]],
    [sends[1]],
    [:join(1), :submit(1, shot(width, height, :screen, 0))],
    [sends[2], sends[3]],
  ])
}

test "so does a call that's too wide for the scratch space on the stack" {
  wide = Shape { width: 2800, height: 4 }
  check_call(wide.width, wide.height, wide, Style {}, [
    [:join(0), :submit(0, shot(70, 1, :screen, 1))],
    [:mute(0, true)],
  ])
}

test "whatever one caller sends, no other tile changes" (
  first: Shot,
  second: Shot,
  is_muted: Bool,
) {
  var gallery = Gallery(66, 38, style: Style { border_width: 0 }), members = List<Member>()
  for id in 0..5 { take_step(edit gallery, edit members, :join(id)) }
  for id in [0, 2, 3, 4] { take_step(edit gallery, edit members, :submit(id, first)) }
  _ = gallery.compose()
  before = image_of(gallery.picture())

  take_step(edit gallery, edit members, :submit(1, second))
  gallery.set_muted(1, is_muted)
  _ = gallery.compose()
  after = image_of(gallery.picture())
  for tile in gallery.tiles() {
    expect tile.caller == 1 or not differs_in(tile.area, before, after)
  }
}
