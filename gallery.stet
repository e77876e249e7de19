// Combines the frames of everyone in a call into one picture.

pub module

import ./core/geometry
import ./core/grid { Stage }
import ./core/painter
import ./core/picture
import ./core/placement

pub type Coordinate = geometry.Coordinate
pub type Side = geometry.Side
pub type EvenSide = geometry.EvenSide
pub type Rect = geometry.Rect
pub type Shape = grid.Shape
pub type Channel = picture.Channel
pub type Color = picture.Color
pub type Plane = picture.Plane
pub type Picture = picture.Picture
pub type BadPlane = picture.BadPlane
pub type Content = placement.Content
pub type Frame = painter.Frame

// Any number that you choose for a caller, such as their stream's id.
pub type CallerId = Int

// A frame is stale if it's no newer than the one that its caller already has.
pub type Receipt = kept | stale

pub type Refusal = unknown_caller(CallerId) | already_joined(CallerId) | full(Size)

Refusal is Shown {
  fn text(self) -> Text {
    match self {
      :unknown_caller(id) => "caller {id} isn't in the gallery"
      :already_joined(id) => "caller {id} is already in the gallery"
      :full(capacity) => "the picture only has room for {capacity.with_noun("caller", "callers")}"
    }
  }
}

type Caller { frame: Frame? = none }

// The callers are in the order in which they joined, which is the order of their tiles.
pub type Gallery { stage: Stage, callers: Map<CallerId, Caller> }
  claim @callers.size <= @stage.capacity()

  // For as long as a caller stays, their frame is only ever replaced by a newer one.
  claim every pub method {
    every id: CallerId {
      if (old self).frame_of(id) is some(before) and @has(id) {
        @frame_of(id) is some(after)
          and (identical(after, before) or after.timestamp > before.timestamp)
      }
    }
  }

// The width and the height are those of the combined picture.
pub fn Gallery.new(
  width: EvenSide,
  height: EvenSide,
  tile_shape: Shape = Shape { width: 16, height: 9 },
) -> Gallery {
  claim result.size() == 0

  Gallery { stage: Stage { width, height, shape: tile_shape }, callers: Map() }
}

// How many callers there are.
pub fn Gallery.size(self) -> Size { @callers.size }

// How many callers the picture has room for, if each has only 2 by 2 pixels.
pub fn Gallery.capacity(self) -> Size { @stage.capacity() }

pub fn Gallery.has(self, id: CallerId) -> Bool { @callers.has(id) }

// The newest frame that a caller has sent since they joined.
pub fn Gallery.frame_of(self, id: CallerId) -> read Frame? {
  caller = try @callers.get(id)
  try caller.frame
}

// Adds a caller, whose tile comes after all the others. It's blank until they send a frame.
pub fn Gallery.join(edit self, id: CallerId) fails Refusal {
  claim fails == ((old self).has(id) or (old self).size() == @capacity())
  claim if succeeds { @has(id) and @frame_of(id) is none } else { identical(self, old self) }
  claim @differs_only_in(id, old self)

  if @has(id) { fail :already_joined(id) }
  if @size() == @capacity() { fail :full(@capacity()) }
  @callers[id] = Caller {}
}

// Removes a caller and their frame. Those who joined later move up.
pub fn Gallery.leave(edit self, id: CallerId) fails Refusal {
  claim fails == not (old self).has(id)
  claim not @has(id) and @differs_only_in(id, old self)

  if not @has(id) { fail :unknown_caller(id) }
  @callers.retain((other, _) => other != id)
}

// Takes over a frame without copying it, and keeps it until a newer one comes. No scaling is done
// yet, so a frame that's replaced before the next picture costs almost nothing.
pub fn Gallery.submit(edit self, id: CallerId, take frame: Frame) -> Receipt fails Refusal {
  spec is_stale = (old self).frame_of(id) is some(last) and (old frame).timestamp <= last.timestamp
  claim fails == not (old self).has(id)
  claim if succeeds { (result == :stale) == is_stale }
  claim if fails or is_stale {
    identical(self, old self)
  } else {
    @frame_of(id) is some(kept) and identical(kept, old frame)
  }

  claim @differs_only_in(id, old self)

  edit caller = @callers.get(id) else fail :unknown_caller(id)
  if caller.frame is some(last) and frame.timestamp <= last.timestamp { return :stale }
  caller.frame = frame
  :kept
}

spec fn Gallery.differs_only_in(self, id: CallerId, before: Gallery) -> Bool {
  every other: CallerId {
    other == id or identical(@callers.get(other), before.callers.get(other))
  }
}
