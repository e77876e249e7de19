// Keeps the picture up to date with the callers.

part of gallery

// All that decides a tile's pixels. The timestamp stands for the frame, since no two that are kept
// share one.
type Look { layout: Layout, timestamp: Int? }

// A tile that has to be repainted. If its layout is as it was, only its frame has to be.
type Change { tile: Size, layout: Layout, has_same_layout: Bool }

type Display {
  // What the canvas shows of each caller.
  looks: Map<CallerId, Look>,
  // Callers whose frames are placed alike share a plan.
  plans: Map<Placement, Plan>,
  canvas: Canvas,
  painter: Painter,
  // How many tiles the background was last painted around.
  painted_count: Size,
}

fn Display.new(stage: Stage, style: Style) -> Display {
  canvas = Canvas(stage.width, stage.height, style.background)
  Display { looks: Map(), plans: Map(), canvas, painter: Painter(style), painted_count: 0 }
}

fn Display.update(
  edit self,
  stage: Stage,
  callers: Map<CallerId, Caller>,
  tiles: [Tile],
) -> Update {
  has_new_grid = @painted_count != tiles.size
  if has_new_grid {
    paint_background(edit @canvas, stage, tiles.size, @painter.style.background)
    @painted_count = tiles.size
  }

  changes = update_looks(edit @looks, @painter.style, callers, tiles)
  if has_new_grid or changes.any(change => not change.has_same_layout) {
    update_plans(edit @plans, @looks)
  }

  jobs = jobs_for(changes, callers, tiles, @plans)
  @painter.paint(edit @canvas, jobs)
  repainted = changes.map(change => tiles[change.tile].caller)
  Update { changed_blocks: @canvas.take_changed_blocks(), repainted }
}

// Paints all that's around `count` tiles.
fn paint_background(edit canvas: Canvas, stage: Stage, count: Size, color: Color) {
  gaps = if count == 0 { [stage.area()] } else { grid.choose(stage, count).gaps() }
  for gap in gaps { canvas.fill(gap, color) }
}

// Records how every tile is about to look, and returns those for which that's new.
fn update_looks(
  edit looks: Map<CallerId, Look>,
  style: Style,
  callers: Map<CallerId, Caller>,
  tiles: [Tile],
) -> List<Change> {
  var changes = List<Change>()
  for at, tile in tiles {
    caller = callers[tile.caller]
    placed = if caller.frame is some(frame) { placement_in(tile.area, frame, style) } else { none }
    layout = Layout { area: tile.area, placement: placed, is_muted: caller.is_muted }
    look = Look { layout, timestamp: caller.frame?.timestamp }
    last = looks.put(tile.caller, look)
    if last != look {
      changes.push(Change { tile: at, layout, has_same_layout: last?.layout == layout })
    }
  }

  changes
}

// Keeps a plan for each placement that's in use, and for no other.
fn update_plans(edit plans: Map<Placement, Plan>, looks: Map<CallerId, Look>) {
  in_use = Set.of(looks.filter_map((_, look) => look.layout.placement))
  plans.retain((placed, _) => in_use.has(placed))
  for placed in in_use {
    if not plans.has(placed) { plans[placed] = Plan(placed) }
  }
}

fn jobs_for(
  changes: [Change],
  callers: Map<CallerId, Caller>,
  tiles: [Tile],
  plans: Map<Placement, Plan>,
) -> List<Job> {
  var jobs = List<Job>()
  for change in changes {
    layout = change.layout
    scene = if callers[tiles[change.tile].caller].frame is some(frame)
        and layout.placement is some(placed) {
      Scene { picture: frame.picture, plan: plans[placed], has_surround: change.has_same_layout }
    } else {
      none
    }

    jobs.push(Job { tile: layout.area, scene, is_muted: layout.is_muted })
  }

  jobs
}
