// The harms that must never happen, in the words of someone who uses the package. These say nothing
// of how a tile is drawn, so they don't share a mistake in that.

must not panic

import ./core/canvas { Block }
import ./core/painter { is_tile, window_of }
import ./core/placement { is_longest_side }
import ./gallery { CallerId, Content, Frame, Gallery, Picture, Receipt, Side, Spot, Tile, Update }

// Nobody's color leaks into my tile. Take any two calls of one style in which I have the same tile,
// frame, mute and framing. Whoever else is in them, and whatever anyone has sent before, my tile is
// the same.
pub fn compose_both(edit one: Gallery, edit other: Gallery, mine: Tile) {
  spec me = mine.caller
  claim if (old one).style() == (old other).style()
      and (old one).tiles().has(mine)
      and (old other).tiles().has(mine)
      and identical((old one).frame_of(me), (old other).frame_of(me))
      and (old one).is_muted(me) == (old other).is_muted(me)
      and (old one).is_framed_like(old other, me) {
    every spot: Spot {
      if spot.is_in(mine.area) { one.picture().at(spot) == other.picture().at(spot) }
    }
  }

  _ = one.compose()
  _ = other.compose()
  proof gallery.tiles_are_alike(one, other, mine)
}

// A device that copies just the changed blocks has the whole picture, and is sent no block that it
// already has.
pub fn send(edit call: Gallery) -> Update {
  spec seen = (old call).picture()
  claim every spot: Spot {
    if call.picture().has(spot) {
      (any area in result.changed_blocks { spot.is_in(area) })
        or ((old call).has_composed() and call.picture().at(spot) == seen.at(spot))
    }
  }

  claim not (old call).has_composed() or every area in result.changed_blocks {
    any spot: Spot {
      spot.is_in(area) and call.picture().at(spot) != seen.at(spot)
    }
  }

  update = call.compose()
  prove every spot: Spot {
    if call.picture().has(spot)
        and (not (old call).has_composed() or call.picture().at(spot) != seen.at(spot)) {
      any area in update.changed_blocks { spot.is_in(area) }
    }
  } by {
    block = Block { column: spot.x * spot.channel.step / 16, row: spot.y * spot.channel.step / 16 }
    prove block.is_in(call.picture()) and block.has(spot)
    prove not (old call).has_composed() or block.differs(seen, call.picture())
  }

  update
}

// While everyone's frames are late, the picture stays, and nothing is repainted.
pub fn compose_twice(edit call: Gallery) -> Update {
  claim result.repainted.is_empty() and result.changed_blocks.is_empty()

  _ = call.compose()
  spec first = call
  update = call.compose()
  prove every spot: Spot {
    if call.picture().has(spot) { call.picture().at(spot) == first.picture().at(spot) }
  }

  prove every block: Block { not block.differs(first.picture(), call.picture()) }
  update
}

// In the spotlight, my tile is never narrower or shorter than it would be in the plain grid. So
// whatever has gone before, it doesn't grow either way when the spotlight ends.
pub fn step_down(edit call: Gallery) {
  claim if (old call).spotlight() is some(me) {
    (old call).tiles().first() is some(mine) and mine.caller == me and every tile in call.tiles() {
      tile.area.width <= mine.area.width and tile.area.height <= mine.area.height
    }
  }

  call.end_spotlight()
}

// In the spotlight, if half of my camera's frame can fill the largest area of the tile shape, my
// video is at least that large. The width and the height are that area's.
pub fn take_the_stage(edit call: Gallery, me: CallerId, width: Side, height: Side) {
  spec tile_shape = (old call).tile_shape()
  claim if call.spotlight() == me { call.last_window(me) is not none }
  claim if call.spotlight() == me
      and call.last_window(me) is some(window)
      and is_longest_side(width, window.width, window.height, tile_shape.width, tile_shape.height)
      and is_longest_side(height, window.height, window.width, tile_shape.height, tile_shape.width)
      and call.frame_of(me) is some(frame)
      and frame.content == :camera
      and 2 * frame.picture.width() * height >= width * frame.picture.height()
      and 2 * frame.picture.height() * width >= height * frame.picture.width() {
    call.last_video(me) is some(video) and video.width >= width and video.height >= height
  }

  // `tiles` could run out of memory, so the proof needs a real call of it.
  tiles = call.tiles()
  _ = call.compose()
  prove if call.spotlight() == me {
    tiles[0].caller == me
      and is_tile(tiles[0].area)
      and call.last_window(me) == window_of(tiles[0].area, call.style())
  }

  proof if call.last_window(me) is some(window) and call.frame_of(me) is some(frame) {
    (across, down) = (frame.picture.width(), frame.picture.height())
    placed = placement.place(frame.content, across, down, window, :spotlight(tile_shape))
    prove if call.spotlight() == me { call.last_video(me) == placed.target }
    placement.half_fills_the_shape(across, down, window, tile_shape, width, height)
  }
}

// Once I'm blanked, no picture shows anything of my video. Take any two calls that are alike but
// for what I've sent. Whatever each showed before, their next pictures are the same all over.
pub fn blank_in_both(edit one: Gallery, edit other: Gallery, me: CallerId) {
  spec are_alike = (old one).style() == (old other).style()
    and (old one).tiles() == (old other).tiles()
    and every id: CallerId {
      (old one).is_muted(id) == (old other).is_muted(id)
        and (id == me or identical((old one).frame_of(id), (old other).frame_of(id)))
        and (id == me or (old one).is_framed_like(old other, id))
    }

  claim if succeeds and are_alike {
    every spot: Spot {
      if one.picture().has(spot) and other.picture().has(spot) {
        one.picture().at(spot) == other.picture().at(spot)
      }
    }
  }

  // `tiles` could run out of memory, so the proof needs real calls of it, before and after.
  (tiles, _) = (one.tiles(), other.tiles())
  turn_off(edit one, me)
  turn_off(edit other, me)
  _ = (one.tiles(), other.tiles())
  _ = one.compose()
  _ = other.compose()
  proof if are_alike { gallery.pictures_are_alike(one, other, tiles) }
}

// Blanking me moves no tile, and changes nobody's mute and nobody else's frame.
pub fn turn_off(edit call: Gallery, me: CallerId) {
  claim call.tiles() == (old call).tiles() and call.spotlight() == (old call).spotlight()
  claim every id: CallerId {
    call.has(id) == (old call).has(id)
      and call.is_muted(id) == (old call).is_muted(id)
      and (id == me or identical(call.frame_of(id), (old call).frame_of(id)))
  }

  call.blank(me)
}

// A frame that was delayed or repeated doesn't show me again after I'm blanked, and a newer one
// does.
pub fn blank_and_submit(edit call: Gallery, me: CallerId, frame: Frame) -> Receipt {
  claim if (old call).frame_of(me) is some(dropped) {
    succeeds and (call.frame_of(me) is not none) == (frame.timestamp > dropped.timestamp)
  }

  call.blank(me)
  call.submit(me, frame)
}

// Once I'm blanked as of some time, no picture shows a frame of mine from that time or earlier,
// whichever of my frames arrive and in whatever order. A picture only shows `frame_of`, and a claim
// on Gallery covers any other calls in between.
pub fn blank_as_of(edit call: Gallery, me: CallerId, time: Int, arriving: [Frame]) {
  claim succeeds == (old call).has(me)
  claim if call.frame_of(me) is some(shown) { shown.timestamp > time }

  call.blank(me, as_of: time)
  for frame in arriving {
    invariant call.hides(me, time)

    _ = call.submit(me, frame)
    _ = call.compose()
  }
}

// What a decoder makes of a caller's stream. Nothing in it has been checked.
pub data Decoded {
  width: Int,
  height: Int,
  luma: List<u8>,
  blue: List<u8>,
  red: List<u8>,
  luma_stride: Int?,
  color_stride: Int?,
  timestamp: Int,
  content: Content,
}

// Nothing that a caller sends can end the call. Their frame is either taken or refused.
pub fn receive(edit call: Gallery, id: CallerId, sent: Decoded) -> Update {
  claim never panics

  picture = Picture(
    sent.width, sent.height, sent.luma, sent.blue, sent.red, sent.luma_stride, sent.color_stride,
  )
  _ = call.submit(id, Frame { picture, timestamp: sent.timestamp, content: sent.content })
  call.compose()
}
