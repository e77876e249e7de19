// Plays calls on a gallery and on the model, and compares every picture, changed block and repaint.

type Id = Int where 0 <= it <= 4
type HalfSide = Int where 3 <= it <= 36
type HalfBorder = Int where 0 <= it <= 2
type Timestamp = Int where 0 <= it <= 5
type FrameSide = Int where 1 <= it <= 70
type Limit = Int where 0 <= it <= 5
type Listed = List<Id> where it.size <= 3

data SmallShot {
  width: FrameSide,
  height: FrameSide,
  content: Content,
  timestamp: Timestamp,
  seed: u8,
}

// The model's steps, with numbers so small that generated ones often meet.
type SmallStep =
  | join(Id)
  | leave(Id)
  | mute(Id, Bool)
  | submit(Id, SmallShot)
  | blank(Id, Timestamp?)
  | spotlight(Id, Limit, Listed)
  | end_spotlight

type Round = List<SmallStep> where it.size <= 9
type Rounds = List<Round> where it.size <= 8

fn shot(width: Int, height: Int, content: Content, timestamp: Int) -> Shot {
  Shot { width, height, content, timestamp, seed: u8(width + timestamp) }
}

// Makes the frame `down` times as high.
fn SmallShot.stretched(self, down: Int) -> Shot {
  Shot {
    width: @width,
    height: @height * down,
    content: @content,
    timestamp: @timestamp,
    seed: @seed,
  }
}

fn SmallStep.stretched(self, down: Int) -> Step {
  match self {
    :join(id) => :join(id)
    :leave(id) => :leave(id)
    :mute(id, is_muted) => :mute(id, is_muted)
    :submit(id, small) => :submit(id, small.stretched(down))
    :blank(id, time) => :blank(id, time)
    :spotlight(id, limit, listed) => :spotlight(Request { id, limit, listed })
    :end_spotlight => :end_spotlight
  }
}

// A call in the plain grid skips the spotlight's steps.
type CallKind = plain_grid | spotlight

fn steps_of(kind: CallKind, rounds: Rounds, down: Int = 1) -> List<List<Step>> {
  // Most generated steps would do nothing in an empty call. For the spotlight, everyone also sends
  // a frame, so that a tile with the wrong caller in it shows.
  opening: List<Step> = match kind {
    :plain_grid => [:join(0), :join(1), :join(2)]
    :spotlight => [0, 1, 2, 3].flat_map(id => {
      [Step.join(id), Step.submit(id, shot(20 + id, 15 * down, Content.all[id % 2], 0))]
    })
  }

  [opening] + rounds.map(round => round.filter_map(step => {
    is_skipped = kind == :plain_grid and step is :spotlight(_, _, _) | :end_spotlight
    if is_skipped { none } else { step.stretched(down) }
  }))
}

test "any call in the plain grid agrees with the model" (
  half_width: HalfSide,
  half_height: HalfSide,
  half_border: HalfBorder,
  is_square: Bool,
  rounds: Rounds,
) {
  shape = if is_square { Shape { width: 1, height: 1 } } else { Shape { width: 4, height: 3 } }
  style = Style { border_width: 2 * half_border }
  check_call(2 * half_width, 2 * half_height, shape, style, steps_of(:plain_grid, rounds))
}

type HalfLength = Int where 49 <= it <= 210

test "any plain grid that's several stripes high agrees with the model" (
  half_height: HalfLength,
  half_border: HalfBorder,
  rounds: Rounds,
) {
  shape = Shape { width: 1, height: 7 }
  style = Style { border_width: 2 * half_border }
  check_call(24, 2 * half_height, shape, style, steps_of(:plain_grid, rounds, down: 5))
}

test "any call in which the spotlight moves agrees with the model" (
  half_width: HalfSide,
  half_height: HalfSide,
  half_border: HalfBorder,
  is_square: Bool,
  rounds: Rounds,
) {
  shape = if is_square { Shape { width: 1, height: 1 } } else { Shape { width: 4, height: 3 } }
  style = Style { border_width: 2 * half_border }
  check_call(2 * half_width, 2 * half_height, shape, style, steps_of(:spotlight, rounds))
}

test "any spotlight and strip that are several stripes high agree with the model" (
  half_height: HalfLength,
  rounds: Rounds,
) {
  // This shape puts the strip on the right of the shorter pictures, and under the taller ones.
  shape = Shape { width: 1, height: 10 }
  check_call(24, 2 * half_height, shape, Style {}, steps_of(:spotlight, rounds, down: 5))
}

type Share = Int where 1 <= it <= 9

// With one caller the tile needn't move, and the thinnest shapes leave no area inside a border.
test "any frame in a spotlight that comes and goes agrees with the model, at any tile shape" (
  half_width: HalfSide,
  half_height: HalfSide,
  half_border: HalfBorder,
  across: Share,
  down: Share,
  small: SmallShot,
) {
  (width, height, shape) = (2 * half_width, 2 * half_height, Shape { width: across, height: down })
  style = Style { border_width: 2 * half_border }
  callers = min(each(1, 2), Gallery(width, height, shape).capacity())
  if callers == 0 { return }

  check_call(width, height, shape, style, [
    List.filled_by(callers, id => Step.join(id)) + [Step.submit(0, small.stretched(1))],
    [:spotlight(Request { id: 0, limit: 1, listed: [] })],
    [:submit(0, Shot { ..small.stretched(1), timestamp: 6, seed: ~small.seed })],
    [:end_spotlight],
  ])
}

test "every small camera in a spotlight agrees with the model, on both sides of losing half" {
  shape = each(
    Shape { width: 1, height: 1 },
    Shape { width: 2, height: 3 },
    Shape { width: 9, height: 1 },
  )
  (width, height) = each((22, 10), (18, 26))
  check_call(width, height, shape, Style {}, [
    [:join(0), :submit(0, shot(each(1..=12), each(1..=12), :camera, 0))],
    [:spotlight(Request { id: 0, limit: 0, listed: [] })],
    [:end_spotlight],
  ])
}

test "a call whose tiles are several bands high agrees with the model" {
  check_call(262, 150, Shape { width: 16, height: 9 }, Style {}, [
    [:join(0), :submit(0, shot(70, 53, :camera, 1)), :mute(0, true)],
    [:join(1), :submit(1, shot(69, 70, :screen, 1))],
    [:join(2), :submit(2, shot(21, 70, :camera, 3)), :submit(0, shot(33, 17, :screen, 2))],
    [:submit(2, shot(70, 21, :camera, 2)), :mute(1, true)],
    [:leave(0), :join(3)],
    [:leave(1), :leave(2), :leave(3)],
  ])
}

test "a call agrees with the model when frames keep their size, and only they are repainted" {
  (width, height) = each((70, 40), (21, 70), (70, 9))
  sends = List.filled_by(4, tick => Step.submit(tick / 3, shot(width, height, :camera, tick)))
  check_call(each(132, 420), 236, Shape { width: 16, height: 9 }, Style {}, [
    [:join(0), :mute(0, true), sends[0]],
    [sends[1]],
    [:join(1), :submit(1, shot(width, height, :screen, 0))],
    [sends[2], sends[3]],
  ])
}

// Generated steps are spread over five callers, so they seldom pile up on one like this.
test "any four steps around one caller's blanking agree with the model, wherever pictures fall" {
  choices: List<Step> = [
    :blank(1, none),
    :submit(1, shot(9, 7, :camera, 1)),
    :submit(1, shot(9, 7, :camera, 2)),
    :submit(1, shot(5, 9, :screen, 3)),
    :mute(1, true),
    :spotlight(Request { id: 0, limit: 0, listed: [] }),
    :leave(0),
    :blank(1, 0),
    :blank(1, 2),
  ]
  var rounds: List<List<Step>> = [[:join(0), :join(1), choices[1]], []]
  for number in 0..4 {
    if number > 0 and each(false, true) { rounds.push([]) }
    rounds[rounds.size - 1].push(choices[each(0..choices.size)])
  }

  expect check_call(16, 8, Shape { width: 1, height: 1 }, Style {}, rounds) succeeds
}

test "a call that's too wide for the scratch space on the stack agrees with the model" {
  wide = Shape { width: 2800, height: 4 }
  check_call(wide.width, wide.height, wide, Style {}, [
    [:join(0), :submit(0, shot(70, 1, :screen, 1))],
    [:mute(0, true)],
  ])
}

test "whatever one caller sends, no other tile changes" (
  first: SmallShot,
  second: SmallShot,
  is_muted: Bool,
) {
  var gallery = Gallery(66, 38, style: Style { border_width: 0 }), call = Call {}
  for id in 0..5 { take_step(edit gallery, edit call, :join(id)) }
  for id in [0, 2, 3, 4] {
    take_step(edit gallery, edit call, :submit(id, first.stretched(1)))
  }

  _ = gallery.compose()
  before = image_of(gallery.picture())

  take_step(edit gallery, edit call, :submit(1, second.stretched(1)))
  gallery.set_muted(1, is_muted)
  _ = gallery.compose()
  after = image_of(gallery.picture())
  for tile in gallery.tiles() {
    expect tile.caller == 1 or not differs_in(tile.area, before, after)
  }
}
