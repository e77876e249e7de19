// Paints a tile: its border, and inside that the frame, any padding and the mute badge.

part appearance

import ./badge { Badge, with_badge }
import ./buffer { Buffer }
import ./canvas { Canvas, Cores }
import ./filter { Axis, Filter }
import ./geometry { Coordinate, EvenSide, Rect, Stride, cell, max_side }
import ./means { scaled }
import ./pen { Brush, Pen, band_height }
import ./picture { Channel, Color, Picture, Spot }
import ./placement { Content, Placement, place }
import ./scaler { Scaler, stride_for }
import ./shuffle { Shuffle }

// A larger timestamp means a newer frame. Only one caller's frames are ever compared, so each can
// have a clock and a unit of their own.
pub data Frame { picture: Picture, timestamp: Int, content: Content = :camera }

pub type BorderWidth = Coordinate where it % 2 == 0

pub data Style {
  // Around the tiles.
  background: Color = Color { luma: 24, blue: 128, red: 128 },
  border: Color = Color { luma: 80, blue: 134, red: 124 },
  // Around a frame that doesn't fill its tile, and in the tile of a caller who has sent none.
  padding: Color = Color { luma: 40, blue: 130, red: 126 },
  border_width: BorderWidth = 2,
}

// What's inside a tile's border, measured from the tile's corner. In a small tile the border is
// thinned, to at most a quarter of the shorter side.
fn Style.window(self, width: EvenSide, height: EvenSide) -> Rect {
  claim result.is_even() and Rect { x: 0, y: 0, width, height }.contains(result)
  claim 2 * result.width >= width and 2 * result.height >= height

  border = min(@border_width, min(width, height) / 8 * 2)
  Rect { x: border, y: border, width: width - 2 * border, height: height - 2 * border }
}

type Filters { across: Shuffle, down: Filter }

fn Filters.new(placement: Placement, step: Int) -> Filters {
  source = placement.source
  target = placement.target.in_samples(step)
  Filters {
    across: Shuffle(Filter(Axis {
      start: source.x,
      length: source.width,
      step,
      outputs: target.width,
    })),
    down: Filter(Axis { start: source.y, length: source.height, step, outputs: target.height }),
  }
}

// How to scale frames that have one placement. It's kept from one frame to the next, as their size
// seldom changes.
pub type Plan { pub readonly placement: Placement, luma: Filters, color: Filters }

pub fn Plan.new(placement: Placement) -> Plan {
  Plan { placement, luma: Filters(placement, 1), color: Filters(placement, 2) }
}

// A picture, and how to scale it. If it `has_surround`, the rest of its tile is already painted.
pub data Scene { picture: read Picture, plan: read Plan, has_surround: Bool }

// All that decides the pixels around a tile's frame.
pub data Layout { area: Rect, placement: Placement?, is_muted: Bool }

pub data Job { tile: Rect, scene: Scene?, is_muted: Bool }

pub type Painter { style: Style, badge: Badge }

pub fn Painter.new(style: Style) -> Painter { Painter { style, badge: Badge(2) } }

// Where a frame goes in a tile, measured from the tile's corner.
pub fn Painter.place(self, frame: Frame, tile: Rect) -> Placement {
  window = @style.window(tile.width, tile.height)
  place(frame.content, frame.picture.width(), frame.picture.height(), window)
}

// Paints tiles that are all the same size, and in reading order.
pub fn Painter.paint(edit self, edit canvas: Canvas, jobs: [Job]) {
  if jobs.is_empty() { return }

  (first, last) = (jobs[0].tile, jobs[jobs.size - 1].tile)
  window = @style.window(first.width, first.height)
  badge_area = badge.area_in(window)
  if @badge.side != badge_area.width and jobs.any(job => job.is_muted) {
    @badge = Badge(badge_area.width)
  }

  canvas.draw(first.y, last.bottom(), cores_for(jobs), Tiles {
    painter: self,
    jobs,
    window,
    badge_area,
  })
}

// The window and the badge's area are those of every tile, measured from its corner.
type Tiles { painter: read Painter, jobs: [Job], window: Rect, badge_area: Rect }

Tiles is Brush {
  spec fn fits(self, width: Int) -> Bool {
    are_in_order(@jobs, @painter.style, width) and every job in @jobs {
      @window == @painter.style.window(job.tile.width, job.tile.height)
        and @badge_area == badge.area_in(@window)
        and (not job.is_muted or @painter.badge.side == @badge_area.width)
    }
  }

  spec fn sample(self, spot: Spot) -> u8? { sample_of(@jobs, @painter.style, spot, @jobs.size) }

  fn paint(self, edit pen: Pen, edit samples: [u8]) {
    step = pen.channel.step
    start = @jobs.partition_point(job => job.tile.bottom() <= pen.area.y * step)
    end = @jobs.partition_point(job => job.tile.y < pen.area.bottom() * step)
    if start == end { return }

    var draft = Draft {
      channel: pen.channel,
      window: @window.in_samples(step),
      badge_area: @badge_area.in_samples(step),
      rows: Buffer<u8>.new(0),
      stride: stride_for(@jobs[0].tile.width / step),
      scaler: Scaler(),
    }

    for job in @jobs[start..end] { @painter.paint_tile(job, edit draft, edit pen, edit samples) }
  }
}

// Waking the other cores takes about as long as one core needs for this many pixels.
const pixels_worth_sharing = 1_000_000

fn cores_for(jobs: [Job]) -> Cores {
  pixels = jobs.sum(job => {
    source = job.scene?.plan.placement.source
    job.tile.width * job.tile.height + (source.map(part => part.width * part.height) else 0)
  })

  if pixels >= pixels_worth_sharing { :several } else { :one }
}

// One channel of a band of a tile. It's put together before it's written, since the canvas would
// take a sample that's painted over for a change. Areas are in samples, from the tile's corner.
type Draft {
  channel: Channel,
  window: Rect,
  badge_area: Rect,
  rows: Buffer<u8>,
  stride: Stride,
  scaler: Scaler,
}

// The band, from the start of one of its rows on.
fn Draft.rows_from(edit self, row: Int) -> edit [u8] {
  @rows.items(band_height * @stride)[row * @stride..]
}

// Paints the part of a tile that's in the pen's stripe.
fn Painter.paint_tile(self, job: Job, edit draft: Draft, edit pen: Pen, edit samples: [u8]) {
  tile = job.tile.in_samples(draft.channel.step)
  target = job.scene?.plan.placement.target.in_samples(draft.channel.step)
  has_surround = job.scene?.has_surround else false
  area = if has_surround and target is some(part) {
    Rect { ..part, x: tile.x + part.x, y: tile.y + part.y }
  } else {
    tile
  }

  var y = max(area.y, pen.area.y)
  while y < min(area.bottom(), pen.area.bottom()) {
    band = pen.band_at(area, y)
    top = band.y - tile.y
    pen.prefetch(samples, band)
    if job.scene is some(scene) { draft.add_scene(scene, top, band.height) }
    if not has_surround { draft.add_surround(@style, target, top, band.height) }
    if job.is_muted { draft.add_badge(@badge, top, band.height) }
    stride = draft.stride
    edit rows = draft.rows_from(0)
    pen.write(edit samples, band, rows[band.x - tile.x..], stride)
    y = band.bottom()
  }
}

// This leaves junk around the frame, so it has to come first.
fn Draft.add_scene(edit self, scene: Scene, top: Coordinate, height: Coordinate) {
  target = scene.plan.placement.target.in_samples(@channel.step)
  (start, end) = (max(top, target.y), min(top + height, target.bottom()))
  if start >= end { return }

  filters = if @channel == :luma { scene.plan.luma } else { scene.plan.color }
  @scaler.scale_band(
    scene.picture.plane(@channel),
    filters.across,
    filters.down,
    start - target.y,
    end - start,
    start - top,
    edit @rows.items(band_height * @stride)[target.x..],
    @stride,
  )
}

// Fills in the border, and the padding around the frame's target.
fn Draft.add_surround(edit self, style: Style, target: Rect?, top: Coordinate, height: Coordinate) {
  (border, padding) = (style.border.sample(@channel), style.padding.sample(@channel))
  window = @window
  for y in top..top + height {
    edit row = @rows_from(y - top)[..window.right() + window.x]
    if not window.has_row(y) {
      row.fill(border)
      continue
    }

    row[..window.x].fill(border)
    row[window.right()..].fill(border)
    if target is some(shown) and shown.has_row(y) {
      row[window.x..shown.x].fill(padding)
      row[shown.right()..window.right()].fill(padding)
    } else {
      row[window.x..window.right()].fill(padding)
    }
  }
}

fn Draft.add_badge(edit self, artwork: Badge, top: Coordinate, height: Coordinate) {
  (channel, area) = (@channel, @badge_area)
  for y in max(top, area.y)..min(top + height, area.bottom()) {
    artwork.blend_row(channel, y - area.y, edit @rows_from(y - top)[area.x..])
  }
}
