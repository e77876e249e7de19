// Paints a tile: its border, and inside that the frame, any padding and the mute badge.

import ./badge { Badge }
import ./canvas { Canvas }
import ./filter { Axis, Filter }
import ./geometry { Coordinate, EvenSide, Rect }
import ./picture { Channel, Color, Picture }
import ./placement { Content, Placement, place }
import ./scaler { Scaler, band_height }
import ./shuffle { Shuffle }

// A larger timestamp means a newer frame. Only one caller's frames are ever compared, so each can
// have a clock and a unit of their own.
pub data Frame { picture: Picture, timestamp: Int, content: Content = :camera }

pub type BorderWidth = Coordinate where it % 2 == 0

pub data Style {
  // Around the tiles.
  background: Color = Color { luma: 24, blue: 128, red: 128 },
  border: Color = Color { luma: 80, blue: 134, red: 124 },
  // Around a frame that doesn't fill its tile, and in the tile of a caller who has sent none.
  padding: Color = Color { luma: 40, blue: 130, red: 126 },
  border_width: BorderWidth = 2,
}

// What's inside a tile's border, measured from the tile's corner. In a small tile the border is
// thinned, to at most a quarter of the shorter side.
fn Style.window(self, width: EvenSide, height: EvenSide) -> Rect {
  claim result.is_even() and Rect { x: 0, y: 0, width, height }.contains(result)
  claim 2 * result.width >= width and 2 * result.height >= height

  border = min(@border_width, min(width, height) / 8 * 2)
  Rect { x: border, y: border, width: width - 2 * border, height: height - 2 * border }
}

type Filters { across: Shuffle, down: Filter }

fn Filters.new(placement: Placement, step: Int) -> Filters {
  source = placement.source
  target = placement.target.in_samples(step)
  Filters {
    across: Shuffle(Filter(Axis {
      start: source.x,
      length: source.width,
      step,
      outputs: target.width,
    })),
    down: Filter(Axis { start: source.y, length: source.height, step, outputs: target.height }),
  }
}

// How to scale a caller's frames. It's kept from one frame to the next, as their size seldom
// changes.
pub type Plan { placement: Placement, luma: Filters, color: Filters }

fn Plan.new(placement: Placement) -> Plan {
  Plan { placement, luma: Filters(placement, 1), color: Filters(placement, 2) }
}

pub type Painter { style: Style, scaler: Scaler, badge: Badge, line: List<u8> }

pub fn Painter.new(style: Style) -> Painter {
  Painter { style, scaler: Scaler(), badge: Badge(2), line: [] }
}

// Paints all of a tile, and brings the caller's plan up to date. Each row is put together before
// it's written, since the canvas would take a sample that's painted over for a change.
pub fn Painter.paint(
  edit self,
  edit canvas: Canvas,
  tile: Rect,
  frame: Frame?,
  is_muted: Bool,
  edit plan: Plan?,
) {
  window = @style.window(tile.width, tile.height)
  if frame is some(shown) {
    placement = place(shown.content, shown.picture.width(), shown.picture.height(), window)
    if plan?.placement != placement { plan = Plan(placement) }
  }

  badge_area = badge.area_in(window)
  if is_muted and @badge.side != badge_area.width { @badge = Badge(badge_area.width) }

  for channel in Channel.all {
    area = tile.in_samples(channel.step)
    inside = window.in_samples(channel.step)
    corner = badge_area.in_samples(channel.step)
    @line.grow_to(area.width, 0)
    edit line = @line[..area.width]
    for y in 0..area.height {
      line.fill(@style.border.sample(channel))
      if inside.has_row(y) {
        line[inside.x..inside.right()].fill(@style.padding.sample(channel))
      }

      if frame is some(shown) and plan is some(ready) {
        add_frame_row(edit @scaler, shown.picture, ready, channel, y, edit line)
      }

      if is_muted and corner.has_row(y) {
        @badge.blend_row(channel, y - corner.y, edit line[corner.x..corner.right()])
      }

      canvas.write(channel, area.x, area.y + y, line)
    }
  }
}

// Copies in the frame's part of a tile's row, if it has one. The rows have to come in order.
fn add_frame_row(
  edit scaler: Scaler,
  picture: Picture,
  plan: Plan,
  channel: Channel,
  y: Coordinate,
  edit line: [u8],
) {
  target = plan.placement.target.in_samples(channel.step)
  if not target.has_row(y) { return }

  row = y - target.y
  if row % band_height == 0 {
    filters = if channel == :luma { plan.luma } else { plan.color }
    scaler.scale_band(picture.plane(channel), filters.across, filters.down, row)
  }

  line[target.x..target.right()].copy_from(scaler.row(row % band_height))
}
