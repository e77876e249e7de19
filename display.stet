// Keeps the picture up to date with the callers.

part of gallery

// All that decides a tile's pixels. The timestamp stands for the frame, since no two that are kept
// share one.
type Look { layout: Layout, timestamp: Int? }

// A tile that has to be repainted. If its layout is as it was, only its frame has to be.
type Change { tile: Size, layout: Layout, has_same_layout: Bool }

// What decides how a frame is placed, apart from the frame itself and its tile.
type Framing { style: Style, tile_shape: Shape, spotlight: CallerId? }

fn Framing.seat_of(self, id: CallerId) -> Seat {
  if @spotlight == id { :spotlight(@tile_shape) } else { :plain }
}

type Display {
  // What the canvas shows of each caller who has a tile.
  looks: Map<CallerId, Look>,
  // Callers whose frames are placed alike share a plan.
  plans: Map<Placement, Plan>,
  canvas: Canvas,
  painter: Painter,
  // The tiles that the background was last painted around.
  painted: Arrangement,
}

// Whether no picture has been composed yet.
spec fn Display.is_unseen(self) -> Bool { @canvas.is_flagged(Block { column: 0, row: 0 }) }

fn Display.new(stage: Stage, style: Style) -> Display {
  claim result.painter.style == style and result.is_unseen() and result.looks.is_empty()
  claim result.canvas.area() == stage.area() and result.plans.is_empty()
  claim result.painted.stage == stage
  claim has_background(result.canvas.picture, result.painted, style.background)
  claim every block: Block {
    if block.is_in(result.canvas.picture) { result.canvas.is_flagged(block) }
  }

  canvas = Canvas(stage.width, stage.height, style.background)
  painted = Arrangement { stage, count: 0, has_spotlight: false }
  Display { looks: Map(), plans: Map(), canvas, painter: Painter(style), painted }
}

fn Display.update(
  edit self,
  arrangement: Arrangement,
  framing: Framing,
  callers: Map<CallerId, Caller>,
  tiles: [Tile],
) -> Update {
  spec stage = arrangement.stage
  proved require @is_sound(stage, callers), are_tiles_of(tiles, arrangement, callers)
  proved require framing.style == @painter.style

  spec style = (old self).painter.style
  claim @is_sound(stage, callers) and @painter.style == style
  claim shows(tiles, framing, callers, @canvas.picture)
  claim not @is_unseen()

  // The painter is given no other work.
  claim every Painter.paint(_, _, jobs) returned _ { jobs.size == result.repainted.size }
  claim Painter.paint.calls.size == 1
  claim lists_changes(
    result.changed_blocks,
    (old self).is_unseen(),
    (old self).canvas.picture,
    @canvas.picture,
  )
  claim result.repainted
    == tiles
      .filter(tile => is_new(tile, (old @looks).get(tile.caller), framing, callers))
      .map(tile => tile.caller)
  claim every tile in tiles { @looks.get(tile.caller) == look_of(framing, callers, tile) }
  claim every id, _ in @looks { has_tile(tiles, id) }

  proof tiles_are_laid_out(tiles, arrangement, callers)
  is_rearranged = @painted != arrangement
  if is_rearranged {
    paint_background(edit @canvas, arrangement, @painter.style.background)
    @painted = arrangement
  }

  spec filled = @canvas
  changes = update_looks(edit @looks, framing, callers, tiles)
  if arrangement.has_spotlight { forget_hidden(edit @looks, tiles) }

  // The looks are now just those of the tiles.
  prove every id, _ in @looks { has_tile(tiles, id) }
  prove every tile in tiles { @looks.get(tile.caller) == look_of(framing, callers, tile) }
  prove every id, look in @looks {
    any tile in tiles {
      tile.caller == id and look == look_of(framing, callers, tile)
    }
  }

  if is_rearranged or changes.any(change => not change.has_same_layout) {
    update_plans(edit @plans, @looks)
  } else {
    prove every tile in tiles {
      (old @looks).get(tile.caller)?.layout == look_of(framing, callers, tile).layout
    }
  }

  prove are_plans_for(@plans, @looks)
  jobs = jobs_for(changes, callers, tiles, @plans)
  proof jobs_are_in_order(jobs, changes, old @looks, framing, arrangement, callers, tiles)
  @painter.paint(edit @canvas, jobs)
  prove are_painted(jobs, style, filled.picture, @canvas.picture)
  prove every at, tile in tiles {
    every spot: Spot {
      if spot.is_in(tile.area) {
        @canvas.picture.at(spot) == sample_in(framing, callers, tile, spot)
      }
    }
  } by {
    prove is_tiled(arrangement, spot) and @canvas.picture.has(spot)
    sample_is_right(
      old self,
      filled.picture,
      @canvas.picture,
      jobs,
      changes,
      arrangement,
      framing,
      callers,
      tiles,
      at,
      spot,
    )
  }

  prove every spot: Spot {
    if filled.picture.has(spot) and not is_tiled(arrangement, spot) {
      @canvas.picture.at(spot) == filled.picture.at(spot)
    }
  } by {
    prove every job in jobs { not job.covers(spot) }
  }

  prove every tile in tiles {
    still_shows(@canvas.picture, style, look_of(framing, callers, tile), callers[tile.caller])
  } by {
    look_is_shown(@canvas.picture, framing, callers, tile)
  }

  proof notes_add_up(old @canvas, filled, @canvas)
  proof changes_are_what_is_new(
    old @looks,
    changes,
    framing,
    callers,
    tiles,
    tiles.size,
    changes.size,
  )
  repainted = changes.map(change => tiles[change.tile].caller)
  Update { changed_blocks: @canvas.take_changed_blocks(), repainted }
}

// Paints all that's around the tiles.
fn paint_background(edit canvas: Canvas, arrangement: Arrangement, color: Color) {
  proved require canvas.area() == arrangement.stage.area()

  claim canvas.has_noted_since(old canvas) and has_background(canvas.picture, arrangement, color)
  claim every spot: Spot {
    if canvas.picture.has(spot) and is_tiled(arrangement, spot) {
      canvas.picture.at(spot) == (old canvas).picture.at(spot)
    }
  }

  gaps = arrangement.gaps()
  prove every spot: Spot {
    if canvas.picture.has(spot) and not is_tiled(arrangement, spot) {
      any gap in gaps { spot.is_in(gap) }
    }
  }

  for at, gap in gaps {
    invariant every spot: Spot {
      if canvas.picture.has(spot) {
        canvas.picture.at(spot)
          == if any done in 0..at { spot.is_in(gaps[done]) } {
            color.sample(spot.channel)
          } else {
            (old canvas).picture.at(spot)
          }
      }
    }

    spec before = canvas
    canvas.fill(gap, color)
    proof notes_add_up(old canvas, before, canvas)
  }
}

// Records how every tile is about to look, and returns those for which that's new.
fn update_looks(
  edit looks: Map<CallerId, Look>,
  framing: Framing,
  callers: Map<CallerId, Caller>,
  tiles: [Tile],
) -> List<Change> {
  proved require every tile in tiles { callers.has(tile.caller) and is_tile(tile.area) }
  proved require every later in 0..tiles.size {
    every earlier in 0..later { tiles[earlier].caller != tiles[later].caller }
  }

  claim are_changes(result, old looks, framing, callers, tiles, tiles.size)
  claim every tile in tiles { looks.get(tile.caller) == look_of(framing, callers, tile) }
  claim every id, _ in looks { (old looks).has(id) or callers.has(id) }

  var changes = List<Change>()
  for at, tile in tiles {
    invariant every done in 0..at {
      looks.get(tiles[done].caller) == look_of(framing, callers, tiles[done])
    }

    invariant every later in at..tiles.size {
      looks.get(tiles[later].caller) == (old looks).get(tiles[later].caller)
    }

    caller = callers[tile.caller]
    placed = if caller.frame is some(frame) {
      placement_in(tile.area, framing.seat_of(tile.caller), frame, framing.style)
    } else {
      none
    }

    layout = Layout { area: tile.area, placement: placed, is_muted: caller.is_muted }
    look = Look { layout, timestamp: caller.frame?.timestamp }
    last = looks.put(tile.caller, look)
    if last != look {
      changes.push(Change { tile: at, layout, has_same_layout: last?.layout == layout })
    }
  }

  changes
}

// Drops the looks of callers who have no tile. Their pixels are about to be painted over, so they
// have to be repainted even if they get the same tile back.
fn forget_hidden(edit looks: Map<CallerId, Look>, tiles: [Tile]) {
  claim every id: CallerId {
    looks.get(id) == if has_tile(tiles, id) { (old looks).get(id) } else { none }
  }

  shown = Set.of(tiles.map(tile => tile.caller))
  looks.retain((id, _) => shown.has(id))
}

// Keeps a plan for each placement that's in use, and for no other.
fn update_plans(edit plans: Map<Placement, Plan>, looks: Map<CallerId, Look>) {
  proved require every placed, plan in plans { plan.placement == placed }

  claim are_plans_for(plans, looks)

  in_use = Set.of(looks.filter_map((_, look) => look.layout.placement))
  plans.retain((placed, _) => in_use.has(placed))
  for placed in in_use {
    if not plans.has(placed) { plans[placed] = Plan(placed) }
  }
}

fn jobs_for(
  changes: [Change],
  callers: Map<CallerId, Caller>,
  tiles: [Tile],
  plans: Map<Placement, Plan>,
) -> List<Job> {
  proved require every placed, plan in plans { plan.placement == placed }
  proved require every change in changes {
    change.tile < tiles.size
      and callers.has(tiles[change.tile].caller)
      and if change.layout.placement is some(placed) {
        plans.has(placed) and frame_in(callers, tiles[change.tile].caller) is not none
      } else {
        frame_in(callers, tiles[change.tile].caller) is none
      }
  }

  claim are_jobs_for(result, changes, callers, tiles)

  var jobs = List<Job>()
  for at, change in changes {
    invariant are_jobs_for(jobs, changes[..at], callers, tiles)

    layout = change.layout
    scene = if callers[tiles[change.tile].caller].frame is some(frame)
        and layout.placement is some(placed) {
      Scene { picture: frame.picture, plan: plans[placed], has_surround: change.has_same_layout }
    } else {
      none
    }

    jobs.push(Job { tile: layout.area, scene, is_muted: layout.is_muted })
  }

  jobs
}
