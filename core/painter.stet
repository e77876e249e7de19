// Paints a tile: its border, and inside that the frame, any padding and the mute badge.

part appearance, proofs/painter

import ./badge { Badge, with_badge }
import ./buffer { Buffer }
import ./canvas { Canvas, Cores, notes_add_up }
import ./filter { Axis, Filter }
import ./geometry { Coordinate, EvenSide, Rect, Stride, cell, max_side }
import ./means { scaled }
import ./pen { Brush, Pen, band_height }
import ./picture { Channel, Color, Picture, Spot }
import ./placement { Content, Placement, Seat, place, room_for }
import ./scaler { Scaler, stride_for }
import ./shuffle { Shuffle }

// A larger timestamp means a newer frame. Only one caller's frames are ever compared, so each can
// have a clock and a unit of their own.
pub data Frame { picture: Picture, timestamp: Int, content: Content = :camera }

pub type BorderWidth = Coordinate where it % 2 == 0

pub data Style {
  // Around the tiles.
  background: Color = Color { luma: 24, blue: 128, red: 128 },
  border: Color = Color { luma: 80, blue: 134, red: 124 },
  // Around a frame that doesn't fill its tile, and in the tile of a caller who has none.
  padding: Color = Color { luma: 40, blue: 130, red: 126 },
  border_width: BorderWidth = 2,
}

// What's inside a tile's border, measured from the tile's corner. In a small tile the border is
// thinned, to at most a quarter of the shorter side.
fn Style.window(self, width: EvenSide, height: EvenSide) -> Rect {
  claim result.is_even() and Rect { x: 0, y: 0, width, height }.contains(result)
  claim 2 * result.width >= width and 2 * result.height >= height
  claim result.right() + result.x == width and result.bottom() + result.y == height

  // The border is as wide as it was asked to be, or else as near to a quarter as it can be.
  claim result.x == result.y and result.x <= @border_width
  claim result.x == @border_width or 4 * (result.x + 2) > min(width, height)

  border = min(@border_width, min(width, height) / 8 * 2)
  Rect { x: border, y: border, width: width - 2 * border, height: height - 2 * border }
}

type Filters { across: Shuffle, down: Filter }

spec fn Filters.are_for(self, placement: Placement, step: Int) -> Bool {
  1 <= step <= 2
    and @across.axis == across_of(placement, step)
    and @down.axis == down_of(placement, step)
}

fn Filters.new(placement: Placement, step: Int) -> Filters {
  require 1 <= step <= 2

  claim result.are_for(placement, step)

  source = placement.source
  target = placement.target.in_samples(step)
  Filters {
    across: Shuffle(Filter(Axis {
      start: source.x,
      length: source.width,
      step,
      outputs: target.width,
    })),
    down: Filter(Axis { start: source.y, length: source.height, step, outputs: target.height }),
  }
}

// How to scale frames that have one placement. It's kept from one frame to the next, as their size
// seldom changes.
pub type Plan { pub readonly placement: Placement, luma: Filters, color: Filters }
  claim @luma.are_for(@placement, 1) and @color.are_for(@placement, 2)

pub fn Plan.new(placement: Placement) -> Plan {
  claim result.placement == placement

  Plan { placement, luma: Filters(placement, 1), color: Filters(placement, 2) }
}

// A picture, and how to scale it. If it `has_surround`, the rest of its tile is already painted.
pub data Scene { picture: read Picture, plan: read Plan, has_surround: Bool }

// All that decides the pixels around a tile's frame.
pub data Layout { area: Rect, placement: Placement?, is_muted: Bool }

pub data Job { tile: Rect, scene: Scene?, is_muted: Bool }

// A badge is slow to draw, and a picture may have tiles of two sizes, so the last two are kept.
pub type Painter { pub readonly style: Style, badge: Badge, spare_badge: Badge }

pub fn Painter.new(style: Style) -> Painter {
  Painter { style, badge: Badge(2), spare_badge: Badge(2) }
}

// Where a frame goes in a tile, measured from the tile's corner.
pub fn placement_in(tile: Rect, seat: Seat, frame: Frame, style: Style) -> Placement {
  proved require is_tile(tile)

  spec whole = Rect { x: 0, y: 0, width: frame.picture.width(), height: frame.picture.height() }
  spec inside = style.window(tile.width, tile.height)
  claim never panics
  claim whole.contains(result.source) and inside.contains(result.target)
  claim if frame.content == :screen { result.source == whole }
  claim 2 * result.source.width * result.source.height >= whole.width * whole.height
  claim result.suits(
    frame.content,
    whole.width,
    whole.height,
    room_for(frame.content, whole.width, whole.height, inside, seat),
  )

  window = style.window(tile.width, tile.height)
  place(frame.content, frame.picture.width(), frame.picture.height(), window, seat)
}

// Paints tiles that are in reading order. They're all the same size, except that the first may be
// the spotlight's. That one is painted by itself, since one drawing has one size of border and
// badge.
pub fn Painter.paint(edit self, edit canvas: Canvas, jobs: [Job]) {
  proved require are_in_order(jobs, @style, canvas.picture.width()), are_alike(jobs, 1)
  proved require every job in jobs { job.tile.bottom() <= canvas.picture.height() }

  claim @style == old @style and canvas.has_noted_since(old canvas)
  claim are_painted(jobs, @style, (old canvas).picture, canvas.picture)

  starts_with_spotlight = jobs.size >= 2 and jobs[0].tile.size() != jobs[1].tile.size()
  if starts_with_spotlight {
    @paint_alike(edit canvas, jobs[..1])
    spec between = canvas
    @paint_alike(edit canvas, jobs[1..])
    proof notes_add_up(old canvas, between, canvas)
  } else {
    @paint_alike(edit canvas, jobs)
  }
}

// Paints tiles that are all the same size, and in reading order.
fn Painter.paint_alike(edit self, edit canvas: Canvas, jobs: [Job]) {
  proved require are_in_order(jobs, @style, canvas.picture.width()), are_alike(jobs, 0)
  proved require every job in jobs { job.tile.bottom() <= canvas.picture.height() }

  claim @style == old @style and canvas.has_noted_since(old canvas)
  claim are_painted(jobs, @style, (old canvas).picture, canvas.picture)

  if jobs.is_empty() { return }

  (first, last) = (jobs[0].tile, jobs[jobs.size - 1].tile)
  window = @style.window(first.width, first.height)
  badge_area = badge.area_in(window)
  if @badge.side != badge_area.width and jobs.any(job => job.is_muted) {
    swap(edit @badge, edit @spare_badge)
    if @badge.side != badge_area.width { @badge = Badge(badge_area.width) }
  }

  prove every spot: Spot {
    if every job in jobs { not job.covers(spot) } {
      sample_of(jobs, @style, spot, jobs.size) is none
    }
  } by {
    skip_jobs(jobs, @style, spot, 0, jobs.size)
  }

  prove every at, job in jobs {
    every spot: Spot {
      if job.covers(spot) {
        canvas.picture.has(spot)
          and sample_of(jobs, @style, spot, jobs.size) == job.sample(@style, spot)
      }
    }
  } by {
    only_one_job_covers(jobs, @style, canvas.picture.width(), spot, at)
  }

  canvas.draw(first.y, last.bottom(), cores_for(jobs), Tiles {
    painter: self,
    jobs,
    window,
    badge_area,
  })
}

// The window and the badge's area are those of every tile, measured from its corner.
type Tiles { painter: read Painter, jobs: [Job], window: Rect, badge_area: Rect }

Tiles is Brush {
  spec fn fits(self, width: Int) -> Bool {
    are_in_order(@jobs, @painter.style, width) and are_alike(@jobs, 0) and every job in @jobs {
      @window == @painter.style.window(job.tile.width, job.tile.height)
        and @badge_area == badge.area_in(@window)
        and (not job.is_muted or @painter.badge.side == @badge_area.width)
    }
  }

  spec fn sample(self, spot: Spot) -> u8? { sample_of(@jobs, @painter.style, spot, @jobs.size) }

  fn paint(self, edit pen: Pen, edit samples: [u8]) {
    step = pen.channel.step
    start = @jobs.partition_point(job => job.tile.bottom() <= pen.area.y * step)
    end = @jobs.partition_point(job => job.tile.y < pen.area.bottom() * step)

    // No other job reaches this stripe.
    spec (style, channel) = (@painter.style, pen.channel)
    prove start <= end
    prove every y in pen.area.y..pen.area.bottom() {
      every x in 0..pen.area.width {
        sample_of(@jobs, style, Spot { channel, x, y }, start) is none
          and sample_of(@jobs, style, Spot { channel, x, y }, end)
            == sample_of(@jobs, style, Spot { channel, x, y }, @jobs.size)
      }
    } by {
      skip_jobs(@jobs, style, Spot { channel, x, y }, 0, start)
      skip_jobs(@jobs, style, Spot { channel, x, y }, end, @jobs.size)
    }

    if start == end { return }

    var draft = Draft {
      channel: pen.channel,
      window: @window.in_samples(step),
      badge_area: @badge_area.in_samples(step),
      rows: Buffer<u8>.new(0),
      stride: stride_for(@jobs[0].tile.width / step),
      scaler: Scaler(),
    }

    spec fresh = draft
    for at in start..end {
      invariant draft.follows(fresh) and pen.follows(old pen) and pen.has_noted(samples)
      invariant every y in pen.area.y..pen.area.bottom() {
        every x in 0..pen.area.width {
          pen.at(samples, x, y)
            == (sample_of(@jobs, style, Spot { channel, x, y }, at) else pen.was(x, y))
        }
      }

      prove every spot: Spot {
        if @jobs[at].covers(spot) { sample_of(@jobs, style, spot, at) is none }
      } by {
        only_one_job_covers(@jobs, style, pen.area.width * step, spot, at)
      }

      @painter.paint_tile(@jobs[at], edit draft, edit pen, edit samples)
    }
  }
}

// Waking the other cores takes about as long as one core needs for this many pixels.
const pixels_worth_sharing = 1_000_000

fn cores_for(jobs: [Job]) -> Cores {
  var pixels = 0
  for job in jobs {
    source = job.scene?.plan.placement.source
    pixels += job.tile.width * job.tile.height
      + (source.map(part => part.width * part.height) else 0)
    if pixels >= pixels_worth_sharing { return :several }
  }

  :one
}

// One channel of a band of a tile. It's put together before it's written, since the canvas would
// take a sample that's painted over for a change. Areas are in samples, from the tile's corner.
type Draft {
  channel: Channel,
  window: Rect,
  badge_area: Rect,
  rows: Buffer<u8>,
  stride: Stride,
  scaler: Scaler,
}
  claim @window.contains(@badge_area) and @window.right() + @window.x + 64 <= @stride

// The band, from the start of one of its rows on.
fn Draft.rows_from(edit self, row: Int) -> edit [u8] {
  require 0 <= row < band_height

  @rows.items(band_height * @stride)[row * @stride..]
}

// Paints the part of a tile that's in the pen's stripe.
fn Painter.paint_tile(self, job: Job, edit draft: Draft, edit pen: Pen, edit samples: [u8]) {
  spec channel = (old pen).channel
  proved require job.is_sound(@style), job.tile.right() <= pen.area.width * pen.channel.step
  proved require draft.channel == pen.channel, draft.is_for(@style, job.tile)
  proved require not job.is_muted or @badge.side / draft.channel.step == draft.badge_area.width
  proved require pen.has_noted(samples), samples.size == pen.area.width * pen.area.height
  proved require every y in pen.area.y..pen.area.bottom() {
    every x in 0..pen.area.width {
      if job.covers(Spot { channel: pen.channel, x, y }) { pen.at(samples, x, y) == pen.was(x, y) }
    }
  }

  claim draft.follows(old draft) and pen.follows(old pen) and pen.has_noted(samples)
  claim every y in pen.area.y..pen.area.bottom() {
    every x in 0..pen.area.width {
      spot = Spot { channel, x, y }
      pen.at(samples, x, y)
        == if job.covers(spot) { job.sample(@style, spot) } else { pen.at(old samples, x, y) }
    }
  }

  tile = job.tile.in_samples(draft.channel.step)
  part = if job.scene is some(scene) and scene.has_surround {
    scene.plan.placement.target.in_samples(draft.channel.step)
  } else {
    Rect { ..tile, x: 0, y: 0 }
  }

  prove part == job.part_in(channel) and part.width >= 1 by { cases channel }
  prove part.right() <= tile.width
      and part.bottom() <= tile.height
      and tile.right() <= pen.area.width by {
    cases channel
  }

  area = Rect { ..part, x: tile.x + part.x, y: tile.y + part.y }
  prove every y in pen.area.y..pen.area.bottom() {
    every x in 0..pen.area.width {
      spot = Spot { channel, x, y }
      job.covers(spot) == area.has(x, y)
        and job.sample(@style, spot) == (old draft).layered(@style, job, x - tile.x, y - tile.y)
    }
  } by {
    layers_are_tile(draft, @style, job, x, y)
  }

  var top = max(area.y, pen.area.y)
  while top < min(area.bottom(), pen.area.bottom()) {
    decreases area.bottom() - top
    invariant draft.follows(old draft) and pen.follows(old pen) and pen.has_noted(samples)
    invariant top >= max(area.y, pen.area.y)
    invariant every y in pen.area.y..pen.area.bottom() {
      every x in 0..pen.area.width {
        pen.at(samples, x, y)
          == if y < top and area.has(x, y) {
            job.sample(@style, Spot { channel, x, y })
          } else {
            pen.at(old samples, x, y)
          }
      }
    }

    band = pen.band_at(area, top)
    pen.prefetch(samples, band)
    @draft_band(job, edit draft, top - tile.y, band.height)
    stride = draft.stride
    spec drafted = draft
    edit rows = draft.rows_from(0)
    prove every y in band.y..band.bottom() {
      every x in band.x..band.right() {
        cell(rows[part.x..], stride, x - band.x, y - band.y)
          == job.sample(@style, Spot { channel, x, y })
      }
    } by {
      prove drafted.at(x - tile.x, y - band.y)
        == drafted.layered(@style, job, x - tile.x, y - tile.y)
      layers_are_tile(drafted, @style, job, x, y)
    }

    pen.write(edit samples, band, rows[part.x..], stride)
    top = band.bottom()
  }
}

// Puts together `height` rows of a tile, from `top` on. What the job doesn't paint is left as junk.
inline fn Painter.draft_band(
  self,
  job: Job,
  edit draft: Draft,
  top: Coordinate,
  height: Coordinate,
) {
  spec part = job.part_in((old draft).channel)
  proved require job.is_sound(@style), draft.is_for(@style, job.tile), height <= band_height
  proved require not job.is_muted or @badge.side / draft.channel.step == draft.badge_area.width

  claim draft.follows(old draft)
  claim every row in 0..height {
    every x in 0..draft.width() {
      if part.has(x, top + row) { draft.at(x, row) == draft.layered(@style, job, x, top + row) }
    }
  }

  target = job.scene?.plan.placement.target.in_samples(draft.channel.step)
  if job.scene is some(scene) { draft.add_scene(scene, top, height) }
  if not (job.scene?.has_surround else false) { draft.add_surround(@style, target, top, height) }
  if job.is_muted { draft.add_badge(@badge, top, height) }
}

// This leaves junk around the frame, so it has to come first.
fn Draft.add_scene(edit self, scene: Scene, top: Coordinate, height: Coordinate) {
  spec placed = scene.plan.placement
  proved require height <= band_height, @window.contains(placed.target.in_samples(@channel.step))
  proved require placed.source.right() <= scene.picture.width(),
    placed.source.bottom() <= scene.picture.height()

  claim @follows(old self)
  claim every row in 0..height {
    every x in 0..@width() {
      if placed.target.in_samples(@channel.step).has(x, top + row) {
        @at(x, row)
          == frame_sample(scene.picture, placed, Spot { channel: @channel, x, y: top + row })
      }
    }
  }

  target = scene.plan.placement.target.in_samples(@channel.step)
  (start, end) = (max(top, target.y), min(top + height, target.bottom()))
  if start >= end { return }

  filters = if @channel == :luma { scene.plan.luma } else { scene.plan.color }
  edit out = @rows.items(band_height * @stride)[target.x..]
  @scaler.scale_band(
    scene.picture.plane(@channel),
    filters.across,
    filters.down,
    start - target.y,
    end - start,
    start - top,
    edit out,
    @stride,
  )
}

// Fills in the border, and the padding around the frame's target.
fn Draft.add_surround(edit self, style: Style, target: Rect?, top: Coordinate, height: Coordinate) {
  proved require height <= band_height, if target is some(shown) { @window.contains(shown) }

  claim @follows(old self)
  claim every row in 0..height {
    every x in 0..@width() {
      @at(x, row)
        == if target is some(shown) and shown.has(x, top + row) {
          (old self).at(x, row)
        } else {
          @surround_at(style, x, top + row)
        }
    }
  }

  (border, padding) = (style.border.sample(@channel), style.padding.sample(@channel))
  window = @window
  for number in 0..height {
    invariant every row in 0..height {
      every x in 0..@width() {
        @at(x, row)
          == if row >= number or (target is some(shown) and shown.has(x, top + row)) {
            (old self).at(x, row)
          } else {
            @surround_at(style, x, top + row)
          }
      }
    }

    y = top + number
    edit row = @rows_from(number)[..window.right() + window.x]
    if not window.has_row(y) {
      row.fill(border)
      continue
    }

    row[..window.x].fill(border)
    row[window.right()..].fill(border)
    if target is some(shown) and shown.has_row(y) {
      row[window.x..shown.x].fill(padding)
      row[shown.right()..window.right()].fill(padding)
    } else {
      row[window.x..window.right()].fill(padding)
    }
  }
}

fn Draft.add_badge(edit self, artwork: Badge, top: Coordinate, height: Coordinate) {
  proved require height <= band_height, artwork.side / @channel.step == @badge_area.width
  proved require @badge_area.height == @badge_area.width

  claim @follows(old self)
  claim every row in 0..height {
    every x in 0..@width() { @at(x, row) == @badged((old self).at(x, row), x, top + row) }
  }

  (channel, area) = (@channel, @badge_area)
  for y in max(top, area.y)..min(top + height, area.bottom()) {
    invariant @follows(old self)
    invariant every row in 0..height {
      every x in 0..@width() {
        @at(x, row)
          == if top + row < y {
            @badged((old self).at(x, row), x, top + row)
          } else {
            (old self).at(x, row)
          }
      }
    }

    artwork.blend_row(channel, y - area.y, edit @rows_from(y - top)[area.x..])
  }
}
