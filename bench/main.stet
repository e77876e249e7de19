// Times `compose`, for calls of several sizes. Set STET_CORES=1 to time it on one core.

import gallery { Frame, Gallery, Picture }
import random

const rounds = 200

// The frames' size, and then the combined picture's.
data Case { callers: Int, sending: Int, from: (Int, Int), to: (Int, Int), spotlight: Int? = none }

const cases = [
  Case { callers: 1, sending: 1, from: (640, 360), to: (1280, 720) },
  Case { callers: 4, sending: 4, from: (1280, 720), to: (1280, 720) },
  Case { callers: 9, sending: 9, from: (640, 480), to: (1280, 720) },
  Case { callers: 25, sending: 25, from: (1280, 720), to: (1920, 1080) },
  Case { callers: 49, sending: 49, from: (320, 180), to: (1280, 720) },
  Case { callers: 49, sending: 1, from: (320, 180), to: (1280, 720) },
  Case { callers: 49, sending: 0, from: (320, 180), to: (1280, 720) },
  Case { callers: 1, sending: 1, from: (4, 4), to: (16, 10) },
  Case { callers: 4, sending: 4, from: (48, 36), to: (160, 90) },
  Case { callers: 2000, sending: 2000, from: (40, 30), to: (1280, 720) },
  Case { callers: 1, sending: 1, from: (7680, 4320), to: (64, 36) },
  Case { callers: 1, sending: 1, from: (16, 10), to: (3840, 2160) },
  Case { callers: 10, sending: 10, from: (1280, 720), to: (1280, 720), spotlight: 1 },
  Case { callers: 49, sending: 0, from: (320, 180), to: (1280, 720), spotlight: 1 },
  Case { callers: 50_000, sending: 0, from: (320, 180), to: (1280, 720), spotlight: 1 },
]

fn noise(width: Int, height: Int, edit rng: random.Rng) -> Picture {
  luma = List.filled_by(width * height, _ => u8(rng.below(256)))
  color = List.filled_by(width * height / 4, _ => u8(rng.below(256)))
  Picture(width, height, luma, color, color)
}

fn time(case: Case) {
  var rng = random.new(1), call = Gallery(case.to.0, case.to.1)
  pictures = List.filled_by(2, _ => noise(case.from.0, case.from.1, edit rng))
  for id in 0..case.callers {
    call.join(id)
    call.set_muted(id, id % 2 == 1)
  }

  if case.spotlight is some(id) { call.set_spotlight(id) }

  var times = List<Duration>(), blocks = 0
  for round in 0..rounds {
    for id in 0..case.sending {
      _ = call.submit(id, Frame { picture: pictures[round % 2], timestamp: round })
    }

    start = Clock.monotonic()
    blocks = call.compose().changed_blocks.size
    times.push(Clock.monotonic() - start)
  }

  frames = "{case.sending} of {case.callers} send {case.from.0}x{case.from.1}"
  median = times.sorted()[rounds / 2]
  layout = if case.spotlight is none { "" } else { " with a spotlight" }
  Console.print("{frames} into {case.to.0}x{case.to.1}{layout}: {median}, {blocks} blocks")
}

fn main() {
  for case in cases { time(case) }
}
