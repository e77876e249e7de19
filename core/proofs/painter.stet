// Why the layers of a draft add up to a tile, and the tiles to a stripe.

part of painter

// A sample of the band, by its row in the band.
spec fn Draft.at(self, x: Int, row: Int) -> u8 {
  cell(@rows.view(band_height * @stride), @stride, x, row)
}

spec fn Draft.width(self) -> Int { @window.right() + @window.x }

// Whether this is the same draft as another, apart from its scratch space.
spec fn Draft.follows(self, earlier: Draft) -> Bool {
  @channel == earlier.channel
    and @window == earlier.window
    and @badge_area == earlier.badge_area
    and @stride == earlier.stride
}

spec fn Draft.is_for(self, style: Style, tile: Rect) -> Bool {
  if not is_tile(tile) { return false }
  window = style.window(tile.width, tile.height)
  @window == window.in_samples(@channel.step)
    and @badge_area == badge.area_in(window).in_samples(@channel.step)
    and @width() == tile.width / @channel.step
}

// What the layers of a band put in a sample, which is measured from the tile's corner.
spec fn Draft.layered(self, style: Style, job: Job, x: Int, y: Int) -> u8 {
  opaque

  behind = if job.scene is some(scene)
      and scene.plan.placement.target.in_samples(@channel.step).has(x, y) {
    frame_sample(scene.picture, scene.plan.placement, Spot { channel: @channel, x, y })
  } else {
    @surround_at(style, x, y)
  }

  if job.is_muted { @badged(behind, x, y) } else { behind }
}

spec fn Draft.surround_at(self, style: Style, x: Int, y: Int) -> u8 {
  if @window.has(x, y) { style.padding.sample(@channel) } else { style.border.sample(@channel) }
}

spec fn Draft.badged(self, behind: u8, x: Int, y: Int) -> u8 {
  with_badge(behind, x - @badge_area.x, y - @badge_area.y, @badge_area.width, @channel)
}

// The samples that a job paints, measured from its tile's corner.
spec fn Job.part_in(self, channel: Channel) -> Rect {
  if @scene is some(scene) and scene.has_surround {
    scene.plan.placement.target.in_samples(channel.step)
  } else {
    Rect { x: 0, y: 0, width: @tile.width / channel.step, height: @tile.height / channel.step }
  }
}

proof fn layers_are_tile(draft: Draft, style: Style, job: Job, x: Int, y: Int) {
  require job.is_sound(style), draft.is_for(style, job.tile)

  spec spot = Spot { channel: draft.channel, x, y }
  spec inner = spot.measured_from(job.tile)
  claim job.covers(spot) == job.part_in(draft.channel).has(inner.x, inner.y)

  claim job.sample(style, spot) == draft.layered(style, job, inner.x, inner.y)
}

// Jobs that miss a sample add nothing to it.
proof fn skip_jobs(jobs: [Job], style: Style, spot: Spot, from: Int, to: Int) {
  require 0 <= from <= to <= jobs.size, every at in from..to { not jobs[at].covers(spot) }
  decreases to

  claim sample_of(jobs, style, spot, to) == sample_of(jobs, style, spot, from)

  if from < to { skip_jobs(jobs, style, spot, from, to - 1) }
}

proof fn only_one_job_covers(jobs: [Job], style: Style, width: Int, spot: Spot, at: Int) {
  require are_in_order(jobs, style, width), 0 <= at < jobs.size, jobs[at].covers(spot)

  claim sample_of(jobs, style, spot, at) is none
  claim sample_of(jobs, style, spot, jobs.size) == jobs[at].sample(style, spot)

  skip_jobs(jobs, style, spot, at + 1, jobs.size)
}
