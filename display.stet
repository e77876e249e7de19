// Keeps the picture up to date with the callers.

part of gallery

// All that decides a tile's pixels. The timestamp stands for the frame, since no two that are kept
// share one.
type Look { layout: Layout, timestamp: Int? }

// A tile that has to be repainted. If its layout is as it was, only its frame has to be.
type Change { tile: Size, layout: Layout, has_same_layout: Bool }

// Who is in the next picture, and where. It borrows the callers, so no frame is copied.
type Lineup {
  stage: Stage,
  spotlight: CallerId?,
  callers: read Map<CallerId, Caller>,
  tiles: [Tile],
}

fn Lineup.arrangement(self) -> Arrangement {
  proved require can_arrange(@stage, @tiles.size, @spotlight is not none)

  Arrangement { stage: @stage, count: @tiles.size, has_spotlight: @spotlight is not none }
}

fn Lineup.seat_of(self, id: CallerId) -> Seat {
  if @spotlight == id { :spotlight(@stage.tile_shape) } else { :plain }
}

type Display {
  // What the canvas shows of each caller who has a tile.
  looks: Map<CallerId, Look>,
  // Callers whose frames are placed alike share a plan.
  plans: Map<Placement, Plan>,
  canvas: Canvas,
  painter: Painter,
  // The tiles that the background was last painted around.
  painted: Arrangement,
}

// Whether no picture has been composed yet.
spec fn Display.is_unseen(self) -> Bool { @canvas.is_flagged(Block { column: 0, row: 0 }) }

fn Display.new(stage: Stage, style: Style) -> Display {
  claim result.painter.style == style and result.is_unseen() and result.looks.is_empty()
  claim result.canvas.area() == stage.area() and result.plans.is_empty()
  claim result.painted.stage == stage
  claim has_background(result.canvas.picture, result.painted, style.background)
  claim every block: Block {
    if block.is_in(result.canvas.picture) { result.canvas.is_flagged(block) }
  }

  canvas = Canvas(stage.width, stage.height, style.background)
  painted = Arrangement { stage, count: 0, has_spotlight: false }
  Display { looks: Map(), plans: Map(), canvas, painter: Painter(style), painted }
}

// Paints what has changed since the last lineup, and says what that was.
fn Display.update(edit self, lineup: Lineup) -> Update {
  proved require @is_sound(lineup.stage, lineup.callers), lineup.is_sound()

  spec style = (old self).painter.style
  spec tiles = lineup.tiles
  claim @is_sound(lineup.stage, lineup.callers) and @painter.style == style
  claim lineup.is_shown_in(@canvas.picture, style)
  claim not @is_unseen()
  claim lists_changes(
    result.changed_blocks,
    (old self).is_unseen(),
    (old self).canvas.picture,
    @canvas.picture,
  )
  claim result.repainted
    == tiles
      .filter(tile => lineup.is_new(tile, style, (old @looks).get(tile.caller)))
      .map(tile => tile.caller)
  claim lineup.has_looks(@looks, style)

  // The painter is given no other work.
  claim every Painter.paint(_, _, jobs) returned _ { jobs.size == result.repainted.size }
  claim Painter.paint.calls.size == 1

  proof tiles_are_laid_out(lineup)
  arrangement = lineup.arrangement()
  is_rearranged = @painted != arrangement
  if is_rearranged {
    paint_background(edit @canvas, arrangement, @painter.style.background)
    @painted = arrangement
  }

  changes = update_looks(edit @looks, lineup, @painter.style)
  if arrangement.has_spotlight { forget_hidden(edit @looks, lineup.tiles) }
  prove lineup.has_looks(@looks, style)

  if is_rearranged or changes.any(change => not change.has_same_layout) {
    update_plans(edit @plans, @looks)
  } else {
    proof plans_still_serve(old self, lineup, changes, @looks)
  }

  jobs = jobs_for(changes, lineup, @plans)
  spec filled = @canvas
  proof jobs_are_in_order(old self, lineup, changes, jobs)
  @painter.paint(edit @canvas, jobs)

  // That has made the whole picture right, and repainted just what's new.
  spec repaint = Repaint { last: old self, lineup, changes, jobs, filled, painted: @canvas }
  proof picture_is_right(repaint)
  proof changes_are_what_is_new(old self, lineup, changes, tiles.size, changes.size)

  repainted = changes.map(change => lineup.tiles[change.tile].caller)
  Update { changed_blocks: @canvas.take_changed_blocks(), repainted }
}

// Paints all that's around the tiles.
fn paint_background(edit canvas: Canvas, arrangement: Arrangement, color: Color) {
  proved require canvas.area() == arrangement.stage.area()

  claim is_filled_around(arrangement, color, old canvas, canvas)

  gaps = arrangement.gaps()
  prove every spot: Spot {
    if canvas.picture.has(spot) and not is_tiled(arrangement, spot) {
      any gap in gaps { spot.is_in(gap) }
    }
  }

  for at, gap in gaps {
    invariant every spot: Spot {
      if canvas.picture.has(spot) {
        canvas.picture.at(spot)
          == if any done in 0..at { spot.is_in(gaps[done]) } {
            color.sample(spot.channel)
          } else {
            (old canvas).picture.at(spot)
          }
      }
    }

    spec before = canvas
    canvas.fill(gap, color)
    proof notes_add_up(old canvas, before, canvas)
  }
}

// Records how every tile is about to look, and returns those for which that's new.
fn update_looks(edit looks: Map<CallerId, Look>, lineup: Lineup, style: Style) -> List<Change> {
  spec tiles = lineup.tiles
  proved require every tile in tiles { lineup.callers.has(tile.caller) and is_tile(tile.area) }
  proved require every later in 0..tiles.size {
    every earlier in 0..later { tiles[earlier].caller != tiles[later].caller }
  }

  claim are_changes(result, old looks, lineup, style, tiles.size)
  claim every tile in tiles { looks.get(tile.caller) == lineup.look_of(tile, style) }
  claim every id, _ in looks { (old looks).has(id) or lineup.callers.has(id) }

  var changes = List<Change>()
  for at, tile in lineup.tiles {
    invariant every done in 0..at {
      looks.get(tiles[done].caller) == lineup.look_of(tiles[done], style)
    }

    invariant every later in at..tiles.size {
      looks.get(tiles[later].caller) == (old looks).get(tiles[later].caller)
    }

    caller = lineup.callers[tile.caller]
    placed = if caller.frame() is some(frame) {
      placement_in(tile.area, lineup.seat_of(tile.caller), frame, style)
    } else {
      none
    }

    layout = Layout { area: tile.area, placement: placed, is_muted: caller.is_muted }
    look = Look { layout, timestamp: caller.frame()?.timestamp }
    last = looks.put(tile.caller, look)
    if last != look {
      changes.push(Change { tile: at, layout, has_same_layout: last?.layout == layout })
    }
  }

  changes
}

// Drops the looks of callers who have no tile. Their pixels are about to be painted over, so they
// have to be repainted even if they get the same tile back.
fn forget_hidden(edit looks: Map<CallerId, Look>, tiles: [Tile]) {
  claim every id: CallerId {
    looks.get(id) == if has_tile(tiles, id) { (old looks).get(id) } else { none }
  }

  shown = Set.of(tiles.map(tile => tile.caller))
  looks.retain((id, _) => shown.has(id))
}

// Keeps a plan for each placement that's in use, and for no other.
fn update_plans(edit plans: Map<Placement, Plan>, looks: Map<CallerId, Look>) {
  proved require every placed, plan in plans { plan.placement == placed }

  claim are_plans_for(plans, looks)

  in_use = Set.of(looks.filter_map((_, look) => look.layout.placement))
  plans.retain((placed, _) => in_use.has(placed))
  for placed in in_use {
    if not plans.has(placed) { plans[placed] = Plan(placed) }
  }
}

fn jobs_for(changes: [Change], lineup: Lineup, plans: Map<Placement, Plan>) -> List<Job> {
  proved require every placed, plan in plans { plan.placement == placed }
  proved require every change in changes {
    change.tile < lineup.tiles.size
      and lineup.callers.has(lineup.tiles[change.tile].caller)
      and if change.layout.placement is some(placed) {
        plans.has(placed) and lineup.frame_in(lineup.tiles[change.tile]) is not none
      } else {
        lineup.frame_in(lineup.tiles[change.tile]) is none
      }
  }

  claim are_jobs_for(result, changes, lineup)

  var jobs = List<Job>()
  for at, change in changes {
    invariant are_jobs_for(jobs, changes[..at], lineup)

    caller = lineup.callers[lineup.tiles[change.tile].caller]
    layout = change.layout
    scene = if caller.frame() is some(frame) and layout.placement is some(placed) {
      Scene { picture: frame.picture, plan: plans[placed], has_surround: change.has_same_layout }
    } else {
      none
    }

    jobs.push(Job { tile: layout.area, scene, is_muted: layout.is_muted })
  }

  jobs
}
