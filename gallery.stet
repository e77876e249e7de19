// Combines the frames of everyone in a call into one picture.
//
// Tell a Gallery who joins and leaves, and submit their frames as they arrive. Whenever it's time
// to send a picture, call `compose`, which repaints the tiles that have something new to show.

pub module

part display, spotlight, promises, proofs/display

// One panic would end every call that a service holds.
must not panic

import ./core/arrangement {
  Arrangement, can_arrange, spotlight_is_no_smaller, strip_capacity, tiles_never_overlap,
}
import ./core/canvas { Block, Canvas, block_of, is_in_reading_order, notes_add_up }
import ./core/geometry
import ./core/grid { Stage }
import ./core/painter {
  Job, Layout, Painter, Plan, Scene, are_alike, are_in_order, are_painted, is_tile, placement_in,
  surround_is_same, tile_sample, window_of,
}
import ./core/picture
import ./core/placement { Placement, Seat }

pub type Coordinate = geometry.Coordinate
pub type Side = geometry.Side
pub type EvenSide = geometry.EvenSide
pub type Rect = geometry.Rect
pub type Shape = grid.Shape
pub type Channel = picture.Channel
pub type Color = picture.Color
pub type Plane = picture.Plane
pub type Picture = picture.Picture
pub type BadPlane = picture.BadPlane
pub type Content = placement.Content
pub type Frame = painter.Frame
pub type Style = painter.Style
pub type BorderWidth = painter.BorderWidth

// The position of one sample. It's only for claims.
pub type Spot = picture.Spot

// Any number that you choose for a caller, such as their stream's id.
pub type CallerId = Int

// The most tiles that the strip beside a spotlight may have.
pub type StripLimit = Int where it >= 0

// A frame is stale if it's no newer than its caller's last, even if that has been blanked since, or
// than a time that they were blanked as of.
pub type Receipt = kept | stale

pub type Refusal = unknown_caller(CallerId) | already_joined(CallerId) | full(Size)

Refusal is Shown {
  fn text(self) -> Text {
    match self {
      :unknown_caller(id) => "caller {id} isn't in the gallery"
      :already_joined(id) => "caller {id} is already in the gallery"
      :full(capacity) => "the picture only has room for {capacity.with_noun("caller", "callers")}"
    }
  }
}

pub data Tile { caller: CallerId, area: Rect }

pub data Update {
  // The blocks of 16 by 16 pixels that differ from the last update's, in reading order. Those at
  // the right and the bottom are cut off where the picture ends. The first update lists them all.
  changed_blocks: List<Rect>,
  repainted: List<CallerId>,
}

// A caller has a frame, or else the latest time that a blanking gave or a dropped frame had, if
// any. That time keeps a delayed frame from bringing the video back.
type Video = on(Frame) | off(Int?)

type Caller { video: Video = :off(none), is_muted: Bool = false }

fn Caller.frame(self) -> read Frame? {
  :on(frame) = @video else return none
  frame
}

// A frame from this time or earlier is stale.
fn Caller.stale_until(self) -> Int? {
  match @video {
    :on(frame) => frame.timestamp
    :off(time) => time
  }
}

// The callers are in the order in which they joined, which is the order of the plain grid.
pub type Gallery {
  stage: Stage,
  callers: Map<CallerId, Caller>,
  request: Spotlight?,
  display: Display,
}
  claim @callers.size <= @stage.capacity()
  claim if @request is some(request) { request.is_among(@callers) }
  claim @display.is_sound(@stage, @callers)
  claim every pub method { @stage == old @stage and @style() == (old self).style() }

  // Only `compose` changes the picture, or what's remembered of the tiles of callers who stay.
  claim every pub method except [compose] {
    identical(@display.canvas, old @display.canvas) and every id: CallerId {
      @last_look(id) == if @has(id) { (old self).last_look(id) } else { none }
    }
  }

  // Nothing takes the spotlight, or changes its strip's limit or list, by itself.
  claim every pub method except [set_spotlight, end_spotlight, leave] { @request == old @request }

  // For as long as a caller stays and isn't blanked, their frame is only replaced by a newer one.
  claim every pub method except [blank] {
    every id: CallerId {
      if (old self).frame_of(id) is some(before) and @has(id) {
        @frame_of(id) is some(after)
          and (identical(after, before) or after.timestamp > before.timestamp)
      }
    }
  }

  // Only a frame ends a blanking. Only a frame or a blanking changes what a caller's next frame has
  // to be newer than.
  claim every pub method except [submit, blank] {
    every id: CallerId {
      ((old self).frame_of(id) is not none or @frame_of(id) is none)
        and @stale_until(id) == if @has(id) { (old self).stale_until(id) } else { none }
    }
  }

  // Once a caller's frames up to some time are hidden, nothing shows one for as long as they stay.
  claim every pub method {
    every id: CallerId {
      every time: Int {
        if (old self).hides(id, time) and @has(id) { @hides(id, time) }
      }
    }
  }

// The width and the height are those of the combined picture.
pub fn Gallery.new(
  width: EvenSide,
  height: EvenSide,
  tile_shape: Shape = Shape { width: 16, height: 9 },
  style: Style = Style {},
) -> Gallery {
  claim result.size() == 0 and result.stage == Stage { width, height, tile_shape }
  claim result.style() == style and not result.has_composed() and result.spotlight() is none

  stage = Stage { width, height, tile_shape }
  Gallery { stage, callers: Map(), request: none, display: Display(stage, style) }
}

// How many callers there are.
pub fn Gallery.size(self) -> Size { @callers.size }

// How many callers the picture has room for, if a tile's shorter side is only 2 pixels.
pub fn Gallery.capacity(self) -> Size {
  // `grid.no_grid_holds_more` is about this number.
  claim result == @stage.capacity()

  @stage.capacity()
}

pub fn Gallery.has(self, id: CallerId) -> Bool { @callers.has(id) }

// The newest frame that a caller has sent since they joined, unless they've been blanked since.
pub fn Gallery.frame_of(self, id: CallerId) -> read Frame? {
  caller = try @callers.get(id)
  caller.frame()
}

pub fn Gallery.is_muted(self, id: CallerId) -> Bool {
  @callers.get(id) is some(caller) and caller.is_muted
}

// Adds a caller, who comes after all the others. Their tile is blank until they send a frame.
pub fn Gallery.join(edit self, id: CallerId) fails Refusal {
  claim fails == ((old self).has(id) or (old self).size() == @capacity())
  claim if fails { identical(self, old self) }
  claim if succeeds { @has(id) and @frame_of(id) is none and not @is_muted(id) }
  claim if succeeds { @order() == (old self).order() + [id] }
  claim @differs_only_in(id, old self)

  if @has(id) { fail :already_joined(id) }
  if @size() == @capacity() { fail :full(@capacity()) }
  @callers[id] = Caller {}
}

// Removes a caller and their frame. Those who joined later move up. If they had the spotlight, it
// ends, and if they were listed for its strip, they no longer are.
pub fn Gallery.leave(edit self, id: CallerId) fails Refusal {
  claim fails == not (old self).has(id)
  claim not @has(id) and @differs_only_in(id, old self)
  claim @order() == (old self).order().filter(other => other != id)
  claim if (old self).request is some(last) and last.caller != id {
    @request is some(request)
      and request.caller == last.caller
      and request.strip_limit == last.strip_limit
      and request.first_in_strip == last.first_in_strip.filter(other => other != id)
  } else {
    @spotlight() is none
  }

  if not @has(id) { fail :unknown_caller(id) }
  @callers.retain((other, _) => other != id)
  _ = @display.looks.swap_remove(id)
  if @request?.caller == id { @request = none }
  if edit @request is some(request) { request.first_in_strip.retain(other => other != id) }
}

// Takes over a frame without copying it, and keeps it until a newer one comes. No scaling is done
// yet, so a frame that's replaced before the next picture costs almost nothing.
pub fn Gallery.submit(edit self, id: CallerId, take frame: Frame) -> Receipt fails Refusal {
  spec is_stale = (old self).stale_until(id) is some(time) and (old frame).timestamp <= time
  claim fails == not (old self).has(id)
  claim if succeeds { (result == :stale) == is_stale }
  claim if fails or is_stale {
    identical(self, old self)
  } else {
    @frame_of(id) is some(kept) and identical(kept, old frame)
  }

  claim @differs_only_in(id, old self) and @is_muted(id) == (old self).is_muted(id)
  claim @order() == (old self).order()

  edit caller = @callers.get(id) else fail :unknown_caller(id)
  if caller.stale_until() is some(time) and frame.timestamp <= time { return :stale }
  caller.video = :on(frame)
  proof look_is_kept(old self, id, caller)
  :kept
}

// Drops a caller's frame, as when they turn their camera off. Their tile is blank from the next
// picture on, until they send a frame that's newer than the dropped one. Give the time at which
// their video went off, on the clock of their frames. Any from then or earlier is then stale too.
pub fn Gallery.blank(edit self, id: CallerId, as_of: Int? = none) fails Refusal {
  spec before = (old self).stale_until(id)
  spec is_later = as_of is some(time) and if before is some(until) { until < time }
  claim fails == not (old self).has(id)
  claim @frame_of(id) is none
  claim if succeeds and as_of is some(time) { @hides(id, time) }
  claim if succeeds {
    @stale_until(id) == if is_later { as_of } else { before }
  }

  claim if fails or ((old self).frame_of(id) is none and not is_later) { identical(self, old self) }
  claim @differs_only_in(id, old self) and @is_muted(id) == (old self).is_muted(id)
  claim @order() == (old self).order()

  edit caller = @callers.get(id) else fail :unknown_caller(id)
  caller.video = :off(later_of(caller.stale_until(), as_of))
  proof look_is_kept(old self, id, caller)
}

fn later_of(one: Int?, other: Int?) -> Int? {
  if one is some(first) and other is some(second) { max(first, second) } else { one else other }
}

// Shows or hides a caller's mute badge. That doesn't wait for their next frame.
pub fn Gallery.set_muted(edit self, id: CallerId, is_muted: Bool) fails Refusal {
  claim fails == not (old self).has(id)
  claim if succeeds { @is_muted(id) == is_muted }
  claim @differs_only_in(id, old self) and identical(@frame_of(id), (old self).frame_of(id))
  claim @order() == (old self).order()

  edit caller = @callers.get(id) else fail :unknown_caller(id)
  caller.is_muted = is_muted
  proof look_is_kept(old self, id, caller)
}

// Shows one caller large, and some of the others in a strip: first those who are listed, and then
// the rest in order of joining. It replaces any earlier request whole.
pub fn Gallery.set_spotlight(
  edit self,
  id: CallerId,
  strip_limit: StripLimit = 5,
  first_in_strip: [CallerId] = [],
) fails Refusal {
  claim succeeds == (@has(id) and every listed in first_in_strip { @has(listed) })
  claim if fails { identical(self, old self) }
  claim if succeeds {
    @request == Spotlight { caller: id, strip_limit, first_in_strip }
  }

  claim identical(@callers, old @callers)

  if not @has(id) { fail :unknown_caller(id) }
  for listed in first_in_strip {
    if not @has(listed) { fail :unknown_caller(listed) }
  }

  @request = Spotlight { caller: id, strip_limit, first_in_strip }
}

// Goes back to the plain grid. If nobody has the spotlight, it does nothing.
pub fn Gallery.end_spotlight(edit self) {
  claim @spotlight() is none and identical(@callers, old @callers)

  @request = none
}

// Who has the spotlight, if anyone does.
pub fn Gallery.spotlight(self) -> CallerId? { @request?.caller }

// Who has a tile in the next picture, and where. The spotlight's comes first, if there is one, and
// the others are in reading order.
pub fn Gallery.tiles(self) -> List<Tile> {
  claim never panics
  claim terminates
  claim @spotlight() is not none or result.size == @size()
  claim @spotlight() is not none or every index, tile in result {
    tile.caller == @order()[index] and tile.area == grid.choose(@stage, @size()).tile(index)
  }

  claim if @request is some(request) { request.is_met_by(result, @stage, @order()) }
  claim are_tiles_of(
    result,
    Arrangement { stage: @stage, count: result.size, has_spotlight: @spotlight() is not none },
    @callers,
  )

  ids = if @request is some(request) { request.shown(@stage, @callers) } else { @callers.keys() }
  arrangement = Arrangement { stage: @stage, count: ids.size, has_spotlight: @request is not none }
  areas = arrangement.tiles()
  proof spotlight_is_no_smaller(arrangement, @size())
  tiles = List.filled_by(ids.size, index => Tile { caller: ids[index], area: areas[index] })

  // What's known of the ids is then known of the tiles.
  prove tiles.map(tile => tile.caller) == ids
  tiles
}

// Brings the picture up to date, and says what has changed since the last call.
pub fn Gallery.compose(edit self) -> Update {
  spec lineup = (old self).lineup((old self).tiles())
  spec style = (old self).style()
  claim never panics
  claim terminates
  claim identical(@callers, old @callers)

  // Each sample of a tile depends on nothing but the tile's area, the style, and its own caller's
  // frame and mute, and in the spotlight on the tile shape. Every other sample is background.
  claim lineup.is_shown_in(@picture(), style)

  claim @has_composed()
  claim lists_changes(
    result.changed_blocks,
    not (old self).has_composed(),
    (old self).picture(),
    @picture(),
  )

  // A tile is repainted if it's new, has moved, has lost its frame, has a newer frame or another
  // mute, or has its frame placed differently. Only then.
  claim result.repainted
    == lineup.tiles
      .filter(tile => lineup.is_new(tile, style, (old self).last_look(tile.caller)))
      .map(tile => tile.caller)
  claim every tile in lineup.tiles { @last_look(tile.caller) == lineup.look_of(tile, style) }

  // So whoever gets a tile back has something new to show.
  claim every id: CallerId { has_tile(lineup.tiles, id) or @last_look(id) is none }

  tiles = @tiles()
  @display.update(Lineup { stage: @stage, spotlight: @spotlight(), callers: @callers, tiles })
}

// The picture as `compose` last left it. It's lent, and not copied, and its rows aren't padded.
pub fn Gallery.picture(self) -> read Picture { @display.canvas.picture }
