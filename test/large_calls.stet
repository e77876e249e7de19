// Compares generated calls with the model, at sizes that need the built package: pictures of many
// stripes that are painted on several cores, and rows that are too wide for the stack.
//
// `stet test` runs parallel loops in order, so this is where threads meet scaling, borders, padding
// and badges.

import gallery { Content, Shape, Style }
import parallel
import random { Rng }
import ../tests/model { Request, Shot, Step, check_call }

// The least and the most that a side can be.
type Range = (Int, Int)
data Kind { width: Range, height: Range, frame_width: Range, frame_height: Range, callers: Int }

const kinds = [
  // A painter turns to several cores at a million pixels, counting frames and tiles.
  Kind {
    width: (1000, 1300),
    height: (700, 800),
    frame_width: (300, 1000),
    frame_height: (300, 800),
    callers: 5,
  },
  Kind {
    width: (1000, 1300),
    height: (700, 800),
    frame_width: (1, 400),
    frame_height: (1, 400),
    callers: 40,
  },
  // The scratch space moves to the heap for frames and tiles that are over 1984 samples wide, and
  // for pictures over 2560. Frames on both sides of that share it.
  Kind {
    width: (2500, 5600),
    height: (100, 300),
    frame_width: (1500, 4500),
    frame_height: (1, 250),
    callers: 3,
  },
]

// What happens in a call, besides joining, muting, sending and leaving.
table Plot               | has_spotlight: Bool | has_blanking: Bool {
  plain                  | false               | false
  spotlight              | true                | false
  blanking               | false               | true
  spotlight_and_blanking | true                | true
}

fn pick(edit rng: Rng, range: Range) -> Int { rng.between(range.0, range.1) }

fn any_shot(edit rng: Rng, kind: Kind) -> Shot {
  Shot {
    width: pick(edit rng, kind.frame_width),
    height: pick(edit rng, kind.frame_height),
    content: Content.all[rng.below(2)],
    timestamp: 0,
    seed: 0,
  }
}

// Most callers keep their frames' size, so that only their frames are repainted.
fn any_rounds(edit rng: Rng, kind: Kind) -> List<List<Step>> {
  require kind.callers >= 0, kind.callers > 0

  var shots = List.filled_by(kind.callers, _ => any_shot(edit rng, kind))
  List.filled_by(4, round => {
    var steps = List<Step>()
    for id, edit shot in shots {
      if round == 0 or rng.chance(0.3) { steps.push(:join(id)) }
      if rng.chance(0.2) { shot = any_shot(edit rng, kind) }
      if rng.chance(0.3) { steps.push(:mute(id, rng.chance(0.7))) }
      (shot.timestamp, shot.seed) = (round + rng.below(2), u8(rng.below(256)))
      if rng.chance(0.9) { steps.push(:submit(id, shot)) }
    }

    if round == 2 { steps.push(:leave(rng.below(kind.callers))) }
    steps
  })
}

// Any caller or none, with a strip that may leave some out.
fn any_spotlight(edit rng: Rng, kind: Kind) -> Step {
  if rng.chance(0.2) { return :end_spotlight }
  listed = List.filled_by(rng.below(3), _ => rng.below(kind.callers))
  :spotlight(Request { id: rng.below(kind.callers), limit: rng.below(kind.callers), listed })
}

fn play(seed: Int, plot: Plot) {
  var rng = random.new(seed)
  kind = kinds[seed % kinds.size]
  (width, height) = (pick(edit rng, kind.width) / 2 * 2, pick(edit rng, kind.height) / 2 * 2)
  shape = Shape { width: width + rng.below(width) - width / 2, height }
  style = Style { border_width: 2 * rng.below(4) }
  var rounds = any_rounds(edit rng, kind)
  if plot.has_spotlight {
    // In the other rounds it stays, so that just some of the frames are repainted.
    for round in [0, 2] { rounds[round].push(any_spotlight(edit rng, kind)) }
  }

  if plot.has_blanking {
    for edit steps in rounds[1..] {
      for id in 0..kind.callers {
        time: Int? = if rng.chance(0.5) { rng.below(5) } else { none }
        if rng.chance(0.4) { steps.insert(rng.below(steps.size + 1), :blank(id, time)) }
      }
    }
  }

  check_call(width, height, shape, style, rounds) catch e { panic("{e}") }
}

// Seeds take the kinds in turn, so these calls, in a row, play each kind `times` times.
fn for_each_kind(plot: Plot, times: Size) -> List<Plot> { List.filled(times * kinds.size, plot) }

fn main() {
  // A call that's by itself gets all the cores.
  lone_seeds = 4 * kinds.size
  for seed in 0..lone_seeds {
    Log.line("call {seed}")
    play(seed, :plain)
    play(seed, :spotlight)
    play(seed, if seed % 2 == 0 { :blanking } else { :spotlight_and_blanking })
  }

  // These compete for them, and have the next seeds.
  plots = for_each_kind(:plain, times: 4)
    + for_each_kind(:spotlight, times: 4)
    + for_each_kind(:spotlight_and_blanking, times: 1)
    + for_each_kind(:blanking, times: 1)
  parallel.each_index(plots.size, at => play(lone_seeds + at, plots[at]))
}
