// Runs a call on a gallery, and on a model that draws every picture from nothing. The
// model lays out, remembers, scales, layers and compares by itself. All that it takes from the real
// code is the color of a point of the badge's drawing, which core/badge.tests has a sketch of.

import ../core/badge
import ./plain_scaler { plain_scale }
import ./samples { noise }
import ../gallery { Channel, Color, Content, Frame, Gallery, Picture, Rect, Shape, Side, Style }
import ./plain_layout {
  plain_badge_area, plain_place, plain_spotlight_room, plain_spotlight_tiles, plain_tiles,
  plain_window,
}

pub data Shot { width: Side, height: Side, content: Content, timestamp: Size, seed: u8 }

pub data Request { id: Int, limit: Size, listed: List<Int> }

pub type Step =
  | join(Int)
  | leave(Int)
  | mute(Int, Bool)
  | submit(Int, Shot)
  | blank(Int, Int?)
  | spotlight(Request)
  | end_spotlight

pub data Member {
  id: Int,
  frame: Frame? = none,
  // Of all the frames that they've sent since they joined, and of every blanking that had a time.
  timestamps: List<Int> = [],
  is_muted: Bool = false,
  // These two are about what has happened since the last picture.
  has_joined: Bool = true,
  has_sent: Bool = false,
}

pub data Call { members: List<Member> = [], request: Request? = none }

// Each channel's rows.
pub type Image = List<List<List<u8>>>

fn check(holds: Bool, what: Str) {
  if not holds { panic("the gallery and the model differ in {what}") }
}

pub fn take_step(edit gallery: Gallery, edit call: Call, step: Step) {
  edit members = call.members
  match step {
    :join(id) => if members.any(member => member.id == id) {
      gallery.join(id) catch :already_joined(_) { return }
      panic("a caller joined twice")
    } else {
      gallery.join(id)
      members.push(Member { id })
    }
    :leave(id) => if members.find_where(member => member.id == id) is some(at) {
      gallery.leave(id)
      members.remove(at)
      if call.request?.id == id { call.request = none }
      if edit call.request is some(request) {
        request.listed = request.listed.filter(other => other != id)
      }
    } else {
      gallery.leave(id) catch :unknown_caller(_) { return }
      panic("a caller left who wasn't there")
    }
    :mute(id, is_muted) => if edit members.first_where(member => member.id == id) is some(member) {
      gallery.set_muted(id, is_muted)
      member.is_muted = is_muted
    }
    :submit(id, shot) => if edit members.first_where(member => member.id == id) is some(member) {
      picture = noise(shot.width, shot.height, shot.seed, padding: shot.seed % 3)
      frame = Frame { picture, timestamp: shot.timestamp, content: shot.content }
      is_newer = member.timestamps.all(earlier => earlier < shot.timestamp)
      check((gallery.submit(id, frame) == :kept) == is_newer, "whether a frame is kept")
      member.timestamps.push(shot.timestamp)
      if is_newer { (member.frame, member.has_sent) = (frame, true) }
    }
    :blank(id, time) => if edit members.first_where(member => member.id == id) is some(member) {
      gallery.blank(id, as_of: time)
      check(gallery.frame_of(id) is none, "whether a frame is dropped")
      member.frame = none
      if time is some(given) { member.timestamps.push(given) }
    } else {
      gallery.blank(id, as_of: time) catch :unknown_caller(unknown) {
        check(unknown == id, "who is unknown")
        return
      }

      panic("a caller was blanked who wasn't there")
    }
    :spotlight(request) => {
      named = [request.id] + request.listed
      stranger = named.first_where(id => not members.any(member => member.id == id))
      gallery.set_spotlight(request.id, request.limit, request.listed) catch :unknown_caller(id) {
        check(stranger == id, "who is unknown")
        return
      }

      check(stranger is none, "whether a request is refused")
      call.request = request
    }
    :end_spotlight => {
      gallery.end_spotlight()
      call.request = none
    }
  }
}

// Returns the members who have a tile, and their tiles.
fn seat(call: Call, width: Int, height: Int, shape: Shape) -> (List<Member>, List<Rect>) {
  request = call.request else {
    tiles = plain_tiles(width, height, shape, call.members.size)
    return (call.members, tiles else panic("there's room for everyone"))
  }

  // The sort is stable, so those who aren't listed stay in order of joining.
  queue = call.members.sorted_by(member => {
    if member.id == request.id { -1 } else { request.listed.find(member.id) else Int.max_value() }
  })

  tiles = plain_spotlight_tiles(width, height, shape, min(request.limit, queue.size - 1))
  (copy queue[..tiles.size], tiles)
}

// The part of a member's frame that's shown, and the part of the picture that shows it.
type Video = (Rect, Rect)

fn video_of(call: Call, member: Member, tile: Rect, shape: Shape, style: Style) -> Video? {
  frame = try member.frame
  (width, height) = (frame.picture.width(), frame.picture.height())
  var room = plain_window(tile, style.border_width)
  if call.request?.id == member.id {
    room = plain_spotlight_room(frame.content, width, height, room, shape)
  }

  plain_place(frame.content, width, height, room)
}

fn fill(edit rows: List<List<u8>>, area: Rect, channel: Channel, color: Color) {
  for y in area.y..area.bottom() {
    for x in area.x..area.right() {
      rows[y / channel.step][x / channel.step] = color.sample(channel)
    }
  }
}

// The mean of 4 by 4 points, each of which shows the badge or what's behind it.
fn under_badge(behind: u8, channel: Channel, x: Int, y: Int, side: Int) -> u8 {
  var total = 0
  for point in 0..16 {
    (across, down) = (4 * x + point % 4, 4 * y + point / 4)
    color = badge.color_at(
      F64(2 * across + 1) / F64(4 * side) - 1.0,
      F64(2 * down + 1) / F64(4 * side) - 1.0,
    )
    total += color?.sample(channel) else behind
  }

  u8((total + 8) / 16)
}

fn draw_tile(
  edit rows: List<List<u8>>,
  channel: Channel,
  tile: Rect,
  member: Member,
  video: Video?,
  style: Style,
) {
  window = plain_window(tile, style.border_width)
  fill(edit rows, tile, channel, style.border)
  fill(edit rows, window, channel, style.padding)

  step = channel.step
  if member.frame is some(frame) and video is some((source, target)) {
    (width, height) = (target.width / step, target.height / step)
    for y, row in plain_scale(frame.picture.plane(channel), step, source, width, height) {
      for x, sample in row { rows[target.y / step + y][target.x / step + x] = sample }
    }
  }

  if member.is_muted {
    area = plain_badge_area(window)
    side = area.width / step
    for y in 0..side {
      for x in 0..side {
        edit sample = rows[area.y / step + y][area.x / step + x]
        sample = under_badge(sample, channel, x, y, side)
      }
    }
  }
}

fn draw(
  width: Int,
  height: Int,
  tiles: [Rect],
  members: [Member],
  videos: [Video?],
  style: Style,
) -> Image {
  Channel.all.map(channel => {
    blank_row = List.filled(width / channel.step, style.background.sample(channel))
    var rows = List.filled(height / channel.step, blank_row)
    for at, member in members {
      draw_tile(edit rows, channel, tiles[at], member, videos[at], style)
    }

    rows
  })
}

pub fn image_of(picture: Picture) -> Image {
  Channel.all.map(channel => {
    plane = picture.plane(channel)
    List.filled_by(plane.height, y => copy plane.row(y))
  })
}

pub fn differs_in(block: Rect, before: Image, after: Image) -> Bool {
  for at, channel in Channel.all {
    for y in block.y / channel.step..block.bottom() / channel.step {
      for x in block.x / channel.step..block.right() / channel.step {
        if before[at][y][x] != after[at][y][x] { return true }
      }
    }
  }

  false
}

fn changed_blocks(width: Int, height: Int, last: Image?, image: Image) -> List<Rect> {
  var blocks = List<Rect>()
  for y in 0..height by 16 {
    for x in 0..width by 16 {
      block = Rect { x, y, width: min(16, width - x), height: min(16, height - y) }
      if last is some(before) and not differs_in(block, before, image) { continue }
      blocks.push(block)
    }
  }

  blocks
}

// Composes a picture after each round, and panics if anything about it differs from the model's.
pub fn check_call(width: Int, height: Int, shape: Shape, style: Style, rounds: [List<Step>]) {
  var gallery = Gallery(width, height, shape, style), call = Call {}
  var last_image: Image? = none, last_shown = Map<Int, (Rect, Bool, Video?)>()
  for round in rounds {
    for step in round { take_step(edit gallery, edit call, step) }
    update = gallery.compose()
    check(gallery.spotlight() == call.request?.id, "who has the spotlight")
    (members, tiles) = seat(call, width, height, shape)
    check(
      gallery.tiles().map(tile => tile.caller) == members.map(member => member.id),
      "the callers' order",
    )

    check(gallery.tiles().map(tile => tile.area) == tiles, "the tiles")
    videos =
      List.filled_by(members.size, at => video_of(call, members[at], tiles[at], shape, style))
    image = draw(width, height, tiles, members, videos, style)
    check(image_of(gallery.picture()) == image, "the picture")
    check(
      update.changed_blocks == changed_blocks(width, height, last_image, image),
      "the changed blocks",
    )
    last_image = image

    var repainted = List<Int>(), now_shown = Map<Int, (Rect, Bool, Video?)>()
    for at, member in members {
      is_blank = member.frame is none
      is_new = member.has_joined or (member.has_sent and not is_blank)
      shown = (tiles[at], member.is_muted, videos[at])
      if is_new or last_shown.get(member.id) != shown { repainted.push(member.id) }
      now_shown[member.id] = shown
    }

    check(update.repainted == repainted, "who is repainted")
    last_shown = now_shown
    for edit member in call.members { (member.has_joined, member.has_sent) = (false, false) }
  }
}
