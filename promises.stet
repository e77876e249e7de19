// The terms that the claims in gallery.stet and proved.stet are written in. None of this is built.
// What one tile looks like is in core/appearance.stet.

part of gallery

pub spec fn Gallery.style(self) -> Style { @display.painter.style }
pub spec fn Gallery.tile_shape(self) -> Shape { @stage.tile_shape }
pub spec fn Gallery.has_composed(self) -> Bool { not @display.is_unseen() }

// How a caller's tile looked in the last picture, if they were in it and haven't left since.
spec fn Gallery.last_look(self, id: CallerId) -> Look? { @display.looks.get(id) }

// What was inside a caller's border in the last picture, and the part of it that their video took.
pub spec fn Gallery.last_window(self, id: CallerId) -> Rect? {
  if @last_look(id) is some(look) { window_of(look.layout.area, @style()) } else { none }
}

pub spec fn Gallery.last_video(self, id: CallerId) -> Rect? {
  @last_look(id)?.layout.placement?.target
}

// Whether a caller is framed alike in two calls. That only matters for a camera, which has to have
// the spotlight in neither, or else in both with the same tile shape.
pub spec fn Gallery.is_framed_like(self, other: Gallery, id: CallerId) -> Bool {
  @frame_of(id)?.content != Content.camera
    or (@spotlight() != id and other.spotlight() != id)
    or (@spotlight() == other.spotlight() and @tile_shape() == other.tile_shape())
}

// The latest time that a frame or a blanking has had since the caller joined, even a dropped frame.
spec fn Gallery.stale_until(self, id: CallerId) -> Int? { @callers.get(id)?.stale_until() }

// Whether a caller has no frame from this time or earlier, and any that they sent would be stale.
pub spec fn Gallery.hides(self, id: CallerId, time: Int) -> Bool {
  @stale_until(id) is some(until)
    and time <= until
    and if @frame_of(id) is some(frame) { time < frame.timestamp }
}

// The callers, in the order in which they joined.
spec fn Gallery.order(self) -> [CallerId] { @callers.keys() }

spec fn Gallery.differs_only_in(self, id: CallerId, before: Gallery) -> Bool {
  every other: CallerId {
    other == id or identical(@callers.get(other), before.callers.get(other))
  }
}

spec fn has_tile(tiles: [Tile], id: CallerId) -> Bool {
  any tile in tiles { tile.caller == id }
}

spec fn Gallery.lineup(self, tiles: [Tile]) -> Lineup {
  Lineup { stage: @stage, spotlight: @spotlight(), callers: @callers, tiles }
}

spec fn Lineup.frame_in(self, tile: Tile) -> Frame? {
  if @callers.get(tile.caller) is some(caller) { caller.frame() } else { none }
}

spec fn Lineup.placement_of(self, tile: Tile, style: Style) -> Placement? {
  if @frame_in(tile) is some(newest) and is_tile(tile.area) {
    placement_in(tile.area, @seat_of(tile.caller), newest, style)
  } else {
    none
  }
}

// How a tile should look now.
spec fn Lineup.look_of(self, tile: Tile, style: Style) -> Look {
  is_muted = @callers.get(tile.caller) is some(caller) and caller.is_muted
  layout = Layout { area: tile.area, placement: @placement_of(tile, style), is_muted }
  Look { layout, timestamp: @frame_in(tile)?.timestamp }
}

spec fn Lineup.sample_in(self, tile: Tile, style: Style, spot: Spot) -> u8 {
  tile_sample(style, @look_of(tile, style).layout, @frame_in(tile)?.picture, spot)
}

// Whether every sample of a picture is right for these tiles.
spec fn Lineup.is_shown_in(self, shown: Picture, style: Style) -> Bool {
  (every tile in @tiles {
    every spot: Spot {
      if spot.is_in(tile.area) { shown.at(spot) == @sample_in(tile, style, spot) }
    }
  })
    and every spot: Spot {
      if shown.has(spot) and every tile in @tiles { not spot.is_in(tile.area) } {
        shown.at(spot) == style.background.sample(spot.channel)
      }
    }
}

// Whether a list has each block that differs between two pictures, once, and no other. If the
// first was never seen, it has them all.
spec fn lists_changes(areas: [Rect], is_first: Bool, before: Picture, after: Picture) -> Bool {
  is_in_reading_order(areas)
    and (every area in areas {
      block_of(area).area_in(after) == area and (is_first or block_of(area).differs(before, after))
    })
    and every block: Block {
      if block.is_in(after) and (is_first or block.differs(before, after)) {
        any area in areas { block_of(area) == block }
      }
    }
}

// Whether the right callers have a tile, and the spotlight's is no smaller than the plain grid's.
spec fn Spotlight.is_met_by(self, tiles: [Tile], stage: Stage, order: [CallerId]) -> Bool {
  opaque

  if not (1 <= order.size <= stage.capacity()) { return false }
  plain = grid.choose(stage, order.size)
  tiles.size == 1 + min(order.size - 1, min(@strip_limit, strip_capacity(stage)))
    and tiles[0].caller == @caller
    and are_front_of(tiles.map(tile => tile.caller), @queue(order))
    and tiles[0].area.width >= plain.tile_width
    and tiles[0].area.height >= plain.tile_height
}

// The queue for tiles, given the order of joining. A caller may be in it more than once.
spec fn Spotlight.queue(self, order: [CallerId]) -> [CallerId] {
  [@caller] + @first_in_strip + order
}

// Whether callers were taken from the front of a queue, skipping repeats. Then just those who are
// ahead of someone in the queue come before them.
spec fn are_front_of(ids: [CallerId], queue: [CallerId]) -> Bool {
  opaque

  every at, id in ids {
    queue.find(id) is some(place)
      and every other: CallerId { ids[..at].has(other) == queue[..place].has(other) }
  }
}

// Whether a tile has something to show that its caller's last look didn't.
spec fn Lineup.is_new(self, tile: Tile, style: Style, last: Look?) -> Bool {
  look = last else return true
  look.layout.area != tile.area
    or look.layout.is_muted != (@callers.get(tile.caller)?.is_muted else false)
    or look.timestamp != @frame_in(tile)?.timestamp
    or look.layout.placement != @placement_of(tile, style)
}
