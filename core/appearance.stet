// What a tile looks like, for the claims. None of this is built.

part of painter

// One of the picture's samples, in a tile that shows this picture, if any. Nothing else has a say.
pub spec fn tile_sample(style: Style, layout: Layout, picture: Picture?, spot: Spot) -> u8 {
  opaque

  if not is_tile(layout.area) { return 0 }
  window = style.window(layout.area.width, layout.area.height)
  inner = spot.measured_from(layout.area)
  behind = if layout.placement is some(placed)
      and picture is some(shown)
      and inner.is_in(placed.target) {
    frame_sample(shown, placed, inner)
  } else if inner.is_in(window) {
    style.padding.sample(spot.channel)
  } else {
    style.border.sample(spot.channel)
  }

  if not layout.is_muted { return behind }
  area = badge.area_in(window)
  corner = inner.measured_from(area)
  with_badge(behind, corner.x, corner.y, area.width / spot.channel.step, spot.channel)
}

// The spot is measured from the tile's corner.
spec fn frame_sample(picture: Picture, placed: Placement, spot: Spot) -> u8 {
  (inner, step) = (spot.measured_from(placed.target), spot.channel.step)
  scaled(
    picture.plane(spot.channel),
    across_of(placed, step),
    down_of(placed, step),
    inner.x,
    inner.y,
  )
}

spec fn across_of(placed: Placement, step: Int) -> Axis {
  require 1 <= step <= 2

  Axis {
    start: placed.source.x,
    length: placed.source.width,
    step,
    outputs: placed.target.width / step,
  }
}

spec fn down_of(placed: Placement, step: Int) -> Axis {
  require 1 <= step <= 2

  Axis {
    start: placed.source.y,
    length: placed.source.height,
    step,
    outputs: placed.target.height / step,
  }
}

pub spec fn is_tile(area: Rect) -> Bool {
  area.is_even()
    and area.width >= 2
    and area.height >= 2
    and area.right() <= max_side
    and area.bottom() <= max_side
}

// What's inside a tile's border, measured from the tile's corner.
pub spec fn window_of(tile: Rect, style: Style) -> Rect? {
  if is_tile(tile) { style.window(tile.width, tile.height) } else { none }
}

// Whether one of the picture's samples shows the tile's frame.
pub spec fn Layout.has_frame_at(self, spot: Spot) -> Bool {
  @placement is some(placed) and spot.measured_from(@area).is_in(placed.target)
}

pub proof fn surround_is_same(style: Style, layout: Layout, picture: Picture?, spot: Spot) {
  claim if not layout.has_frame_at(spot) {
    tile_sample(style, layout, picture, spot) == tile_sample(style, layout, none, spot)
  }
}

pub spec fn Job.layout(self) -> Layout {
  Layout { area: @tile, placement: @scene?.plan.placement, is_muted: @is_muted }
}

// Whether a job paints a sample.
pub spec fn Job.covers(self, spot: Spot) -> Bool {
  spot.is_in(@tile) and (not (@scene?.has_surround else false) or @layout().has_frame_at(spot))
}

pub spec fn Job.sample(self, style: Style, spot: Spot) -> u8 {
  if @scene is some(scene) {
    tile_sample(style, @layout(), scene.picture, spot)
  } else {
    tile_sample(style, @layout(), none, spot)
  }
}

// Whether a job's frame has the part that's to be shown, and that goes inside the tile's border.
pub spec fn Job.is_sound(self, style: Style) -> Bool {
  is_tile(@tile)
    and if @scene is some(scene) {
      placed = scene.plan.placement
      style.window(@tile.width, @tile.height).contains(placed.target)
        and placed.source.right() <= scene.picture.width()
        and placed.source.bottom() <= scene.picture.height()
    } else {
      true
    }
}

// Whether tiles are apart, in reading order, and fit a picture of this width.
pub spec fn are_in_order(jobs: [Job], style: Style, width: Int) -> Bool {
  (every job in jobs { job.is_sound(style) and job.tile.right() <= width })
    and every later in 0..jobs.size {
      every earlier in 0..later {
        jobs[earlier].tile.y <= jobs[later].tile.y
          and not jobs[earlier].tile.overlaps(jobs[later].tile)
      }
    }
}

// Whether the tiles from `start` on are all the same size.
pub spec fn are_alike(jobs: [Job], start: Size) -> Bool {
  every at in start..jobs.size { jobs[at].tile.size() == jobs[start].tile.size() }
}

// Whether the jobs have been painted over a picture, and nothing else has.
pub spec fn are_painted(jobs: [Job], style: Style, before: Picture, after: Picture) -> Bool {
  (every job in jobs {
    every spot: Spot {
      if job.covers(spot) { after.at(spot) == job.sample(style, spot) }
    }
  })
    and every spot: Spot {
      if after.has(spot) and every job in jobs { not job.covers(spot) } {
        after.at(spot) == before.at(spot)
      }
    }
}

// What the first `count` jobs put in a sample, if anything.
spec fn sample_of(jobs: [Job], style: Style, spot: Spot, count: Int) -> u8? {
  decreases max(count, 0)

  if not (0 < count <= jobs.size) { return none }
  last = jobs[count - 1]
  if last.covers(spot) { last.sample(style, spot) } else { sample_of(jobs, style, spot, count - 1) }
}
