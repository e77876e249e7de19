// Why painting only what's new leaves the whole picture right.

part of gallery

// What's true of a display between any two calls.
spec fn Display.is_sound(self, stage: Stage, callers: Map<CallerId, Caller>) -> Bool {
  @canvas.area() == stage.area()
    and @painted.stage == stage
    and has_background(@canvas.picture, @painted, @painter.style.background)
    and are_plans_for(@plans, @looks)
    and (every id, look in @looks {
      callers.get(id) is some(caller) and still_shows(@canvas.picture, @painter.style, look, caller)
    })
    and every block: Block {
      if block.is_in(@canvas.picture) { @canvas.is_flagged(block) == @is_unseen() }
    }
}

// Whether a sample is in one of the tiles.
spec fn is_tiled(arrangement: Arrangement, spot: Spot) -> Bool {
  opaque

  arrangement.covers(spot.x * spot.channel.step, spot.y * spot.channel.step)
}

spec fn has_background(canvas: Picture, arrangement: Arrangement, color: Color) -> Bool {
  every spot: Spot {
    if canvas.has(spot) and not is_tiled(arrangement, spot) {
      canvas.at(spot) == color.sample(spot.channel)
    }
  }
}

// Whether a canvas has been given its background, and its tiles were left alone.
spec fn is_filled_around(
  arrangement: Arrangement,
  color: Color,
  before: Canvas,
  after: Canvas,
) -> Bool {
  after.has_noted_since(before)
    and has_background(after.picture, arrangement, color)
    and every spot: Spot {
      if after.picture.has(spot) and is_tiled(arrangement, spot) {
        after.picture.at(spot) == before.picture.at(spot)
      }
    }
}

spec fn are_plans_for(plans: Map<Placement, Plan>, looks: Map<CallerId, Look>) -> Bool {
  (every placed, plan in plans { plan.placement == placed }) and every _, look in looks {
    if look.layout.placement is some(placed) { plans.has(placed) }
  }
}

// Whether the canvas still has a look that was painted for a caller. If their frame has been
// replaced or dropped since, only what's around it is known.
spec fn still_shows(canvas: Picture, style: Style, look: Look, caller: Caller) -> Bool {
  opaque

  frame = caller.frame()
  is_current = look.timestamp == frame?.timestamp
  (if look.timestamp is some(painted) {
    caller.stale_until() is some(until) and painted <= until
  } else {
    look.layout.placement is none
  })
    and every spot: Spot {
      if spot.is_in(look.layout.area) and (is_current or not look.layout.has_frame_at(spot)) {
        canvas.at(spot)
          == tile_sample(style, look.layout, if is_current { frame?.picture } else { none }, spot)
      }
    }
}

// A tile whose samples are all right shows its look.
proof fn look_is_shown(canvas: Picture, lineup: Lineup, style: Style, tile: Tile) {
  require lineup.callers.has(tile.caller)
  require every spot: Spot {
    if spot.is_in(tile.area) { canvas.at(spot) == lineup.sample_in(tile, style, spot) }
  }

  claim still_shows(canvas, style, lineup.look_of(tile, style), lineup.callers[tile.caller])
}

// A look is kept when a caller's frame stays, is dropped or is replaced by a newer one, so long as
// no frame that was stale stops being so.
proof fn look_is_kept(before: Gallery, id: CallerId, after: Caller) {
  require if after.frame() is some(frame) {
    identical(after.frame(), before.frame_of(id))
      or if before.stale_until(id) is some(until) { until < frame.timestamp }
  } else {
    if before.stale_until(id) is some(until) { after.stale_until() is some(next) and until <= next }
  }

  claim if before.last_look(id) is some(look) {
    still_shows(before.picture(), before.style(), look, after)
  }
}

// A picture that's right depends on nothing but the tiles, the style, the frames and mutes, and
// how the spotlight's camera is framed.
internal proof fn pictures_are_alike(one: Gallery, other: Gallery, tiles: [Tile]) {
  require one.lineup(tiles).is_shown_in(one.picture(), one.style())
  require other.lineup(tiles).is_shown_in(other.picture(), other.style())
  require one.style() == other.style()
  require every id: CallerId {
    identical(one.frame_of(id), other.frame_of(id))
      and one.is_muted(id) == other.is_muted(id)
      and one.is_framed_like(other, id)
  }

  claim every spot: Spot {
    if one.picture().has(spot) and other.picture().has(spot) {
      one.picture().at(spot) == other.picture().at(spot)
    }
  }

  prove every tile in tiles {
    every spot: Spot {
      one.lineup(tiles).sample_in(tile, one.style(), spot)
        == other.lineup(tiles).sample_in(tile, other.style(), spot)
    }
  } by {
    tiles_are_alike(one, other, tile)
  }
}

// The same goes for one tile, and just its own caller.
internal proof fn tiles_are_alike(one: Gallery, other: Gallery, tile: Tile) {
  spec (id, tiles) = (tile.caller, [tile])
  claim if one.style() == other.style()
      and identical(one.frame_of(id), other.frame_of(id))
      and one.is_muted(id) == other.is_muted(id)
      and one.is_framed_like(other, id) {
    one.lineup(tiles).look_of(tile, one.style()) == other.lineup(tiles).look_of(tile, other.style())
      and every spot: Spot {
        one.lineup(tiles).sample_in(tile, one.style(), spot)
          == other.lineup(tiles).sample_in(tile, other.style(), spot)
      }
  }
}

// Whether the tiles are those of the arrangement, each with a caller of its own. Only a spotlight
// leaves anyone out.
spec fn are_tiles_of(
  tiles: [Tile],
  arrangement: Arrangement,
  callers: Map<CallerId, Caller>,
) -> Bool {
  opaque

  tiles.size == arrangement.count
    and (every index, tile in tiles {
      callers.has(tile.caller) and tile.area == arrangement.tile(index)
    })
    and tiles.all_distinct(tile => tile.caller)
    and (arrangement.has_spotlight or every id, _ in callers { has_tile(tiles, id) })
}

spec fn Lineup.is_sound(self) -> Bool {
  can_arrange(@stage, @tiles.size, @spotlight is not none)
    and are_tiles_of(@tiles, @arrangement(), @callers)
}

// All that the rest of the proof needs to know about those.
spec fn Lineup.is_laid_out(self) -> Bool {
  if not can_arrange(@stage, @tiles.size, @spotlight is not none) { return false }
  (tiles, arrangement, callers) = (@tiles, @arrangement(), @callers)
  (every tile in tiles {
    callers.has(tile.caller) and is_tile(tile.area) and arrangement.stage.area().contains(tile.area)
  })
    and (every at in 1..tiles.size {
      tiles[at].area.width == tiles[1].area.width and tiles[at].area.height == tiles[1].area.height
    })
    and (every later in 0..tiles.size {
      every earlier in 0..later {
        tiles[earlier].caller != tiles[later].caller
          and tiles[earlier].area.y <= tiles[later].area.y
          and not tiles[earlier].area.overlaps(tiles[later].area)
      }
    })
    and (arrangement.has_spotlight or every id, _ in callers { has_tile(tiles, id) })
    and every spot: Spot {
      is_tiled(arrangement, spot) == any tile in tiles { spot.is_in(tile.area) }
    }
}

proof fn tiles_are_laid_out(lineup: Lineup) {
  require lineup.is_sound()

  claim lineup.is_laid_out()

  (tiles, arrangement) = (lineup.tiles, lineup.arrangement())
  prove every later in 0..tiles.size {
    every earlier in 0..later {
      tiles[earlier].area.y <= tiles[later].area.y
        and not tiles[earlier].area.overlaps(tiles[later].area)
    }
  } by {
    tiles_never_overlap(arrangement, earlier, later)
  }

  prove every spot: Spot {
    if is_tiled(arrangement, spot) {
      any tile in tiles { spot.is_in(tile.area) }
    }
  }

  prove every tile in tiles {
    every spot: Spot {
      if spot.is_in(tile.area) { is_tiled(arrangement, spot) }
    }
  }
}

// Whether the looks are just those of the tiles.
spec fn Lineup.has_looks(self, looks: Map<CallerId, Look>, style: Style) -> Bool {
  (every tile in @tiles { looks.get(tile.caller) == @look_of(tile, style) })
    and every id, _ in looks { has_tile(@tiles, id) }
}

// Whether these are the changes for the first `count` tiles, given their last looks.
spec fn are_changes(
  changes: [Change],
  looks: Map<CallerId, Look>,
  lineup: Lineup,
  style: Style,
  count: Int,
) -> Bool {
  tiles = lineup.tiles
  0 <= count <= tiles.size
    and (every change in changes {
      change.tile < count and {
        tile = tiles[change.tile]
        look = lineup.look_of(tile, style)
        looks.get(tile.caller) != look
          and change.layout == look.layout
          and change.has_same_layout == (looks.get(tile.caller)?.layout == look.layout)
      }
    })
    and (every later in 0..changes.size {
      every earlier in 0..later { changes[earlier].tile < changes[later].tile }
    })
    and every at in 0..count {
      looks.get(tiles[at].caller) == lineup.look_of(tiles[at], style)
        or any change in changes { change.tile == at }
    }
}

// If no tile has a new layout, no new plan is needed.
proof fn plans_still_serve(
  last: Display,
  lineup: Lineup,
  changes: [Change],
  looks: Map<CallerId, Look>,
) {
  spec style = last.painter.style

  require are_plans_for(last.plans, last.looks), lineup.has_looks(looks, style)
  require are_changes(changes, last.looks, lineup, style, lineup.tiles.size)
  require every change in changes { change.has_same_layout }

  claim are_plans_for(last.plans, looks)
}

spec fn is_job_for(job: Job, change: Change, frame: Frame?) -> Bool {
  job.layout() == change.layout
    and if job.scene is some(scene) {
      frame is some(newest)
        and identical(scene.picture, newest.picture)
        and scene.has_surround == change.has_same_layout
    } else {
      frame is none
    }
}

spec fn are_jobs_for(jobs: [Job], changes: [Change], lineup: Lineup) -> Bool {
  jobs.size == changes.size and every at, change in changes {
    change.tile < lineup.tiles.size
      and is_job_for(jobs[at], change, lineup.frame_in(lineup.tiles[change.tile]))
  }
}

proof fn jobs_are_in_order(last: Display, lineup: Lineup, changes: [Change], jobs: [Job]) {
  spec (style, tiles) = (last.painter.style, lineup.tiles)

  require lineup.is_laid_out(), are_jobs_for(jobs, changes, lineup)
  require are_changes(changes, last.looks, lineup, style, tiles.size)

  claim are_in_order(jobs, style, lineup.stage.width) and are_alike(jobs, 1)
  claim every at, job in jobs { job.tile == tiles[changes[at].tile].area }

  prove every at, job in jobs {
    job.tile == tiles[changes[at].tile].area and job.is_sound(style)
  }
}

// What one update has done. The canvas was `filled` with the background, and then `painted` by the
// jobs.
spec data Repaint {
  last: Display,
  lineup: Lineup,
  changes: [Change],
  jobs: [Job],
  filled: Canvas,
  painted: Canvas,
}

// Whether each step did its part.
spec fn Repaint.is_sound(self) -> Bool {
  style = @last.painter.style
  @last.is_sound(@lineup.stage, @lineup.callers)
    and @lineup.is_laid_out()
    and is_filled_around(@lineup.arrangement(), style.background, @last.canvas, @filled)
    and are_changes(@changes, @last.looks, @lineup, style, @lineup.tiles.size)
    and are_jobs_for(@jobs, @changes, @lineup)
    and are_painted(@jobs, style, @filled.picture, @painted.picture)
    and @painted.has_noted_since(@filled)
}

// Together, the steps leave every sample right, and flag just the blocks that differ.
proof fn picture_is_right(repaint: Repaint) {
  spec (lineup, style) = (repaint.lineup, repaint.last.painter.style)
  spec (filled, painted) = (repaint.filled.picture, repaint.painted.picture)

  require repaint.is_sound()

  claim lineup.is_shown_in(painted, style)
  claim has_background(painted, lineup.arrangement(), style.background)
  claim every tile in lineup.tiles {
    still_shows(painted, style, lineup.look_of(tile, style), lineup.callers[tile.caller])
  }

  claim repaint.painted.has_noted_since(repaint.last.canvas)

  jobs_are_in_order(repaint.last, lineup, repaint.changes, repaint.jobs)
  prove every at, tile in lineup.tiles {
    every spot: Spot {
      if spot.is_in(tile.area) { painted.at(spot) == lineup.sample_in(tile, style, spot) }
    }
  } by {
    sample_is_right(repaint, at, spot)
  }

  prove every spot: Spot {
    if filled.has(spot) and not is_tiled(lineup.arrangement(), spot) {
      painted.at(spot) == filled.at(spot)
    }
  } by {
    prove every job in repaint.jobs { not job.covers(spot) }
  }

  prove every tile in lineup.tiles {
    still_shows(painted, style, lineup.look_of(tile, style), lineup.callers[tile.caller])
  } by {
    look_is_shown(painted, lineup, style, tile)
  }

  notes_add_up(repaint.last.canvas, repaint.filled, repaint.painted)
}

// A tile's sample is right, whether its tile was painted whole, just in its frame or not at all.
proof fn sample_is_right(repaint: Repaint, at: Int, spot: Spot) {
  spec (last, lineup, painted) = (repaint.last, repaint.lineup, repaint.painted.picture)
  spec style = last.painter.style

  require repaint.is_sound(), 0 <= at < lineup.tiles.size, spot.is_in(lineup.tiles[at].area)

  claim painted.at(spot) == lineup.sample_in(lineup.tiles[at], style, spot)

  (changes, jobs, tile) = (repaint.changes, repaint.jobs, lineup.tiles[at])
  prove is_tiled(lineup.arrangement(), spot) and painted.has(spot)
  prove repaint.filled.picture.at(spot) == last.canvas.picture.at(spot)
  frame = lineup.frame_in(tile)
  look = lineup.look_of(tile, style)
  prove every number, job in jobs {
    if job.covers(spot) { changes[number].tile == at }
  }

  if last.looks.get(tile.caller) is some(earlier) {
    prove still_shows(last.canvas.picture, style, earlier, lineup.callers[tile.caller])
  }

  if changes.find_where(change => change.tile == at) is some(number) {
    prove is_job_for(jobs[number], changes[number], frame)
    if jobs[number].covers(spot) {
      prove painted.at(spot) == jobs[number].sample(style, spot)
    } else {
      prove every job in jobs { not job.covers(spot) }
      prove last.looks.get(tile.caller)?.layout == look.layout
        and not look.layout.has_frame_at(spot)
      surround_is_same(style, look.layout, frame?.picture, spot)
    }
  } else {
    prove every job in jobs { not job.covers(spot) }
  }
}

// Says it of the first `count` tiles, which have the first `changed` changes.
proof fn changes_are_what_is_new(
  last: Display,
  lineup: Lineup,
  changes: [Change],
  count: Int,
  changed: Int,
) {
  spec (looks, style, tiles) = (last.looks, last.painter.style, lineup.tiles)

  require are_changes(changes, looks, lineup, style, tiles.size)
  require 0 <= count <= tiles.size, 0 <= changed <= changes.size
  require every number, change in changes { (change.tile < count) == (number < changed) }
  decreases count

  claim changes[..changed].map(change => tiles[change.tile].caller)
    == tiles[..count]
      .filter(tile => lineup.is_new(tile, style, looks.get(tile.caller)))
      .map(tile => tile.caller)

  if count > 0 {
    is_changed = changed > 0 and changes[changed - 1].tile == count - 1
    earlier = if is_changed { changed - 1 } else { changed }
    changes_are_what_is_new(last, lineup, changes, count - 1, earlier)
  } else {
    prove changed == 0 or changes[0].tile >= 0
  }
}
