// The mute badge: a white microphone, struck through, on a red disc.

import ./geometry { Coordinate, EvenSide, Rect, Side, max_side }
import ./picture { Channel, Color }

pub const disc_color = Color { luma: 98, blue: 105, red: 206 }
pub const icon_color = Color { luma: 235, blue: 128, red: 128 }

// Where the badge goes, in the bottom left corner of a tile's window. It's a sixth of the window's
// shorter side, within sizes that are easy to read, and never more than half unless that's under 2.
pub fn area_in(window: Rect) -> Rect {
  require window.is_even(), window.width >= 2, window.height >= 2
  require window.right() <= max_side, window.bottom() <= max_side

  claim result.is_even() and window.contains(result)
  claim result.width == result.height and result.width >= 2

  // It hides little of anyone, is large enough to read if there's room, and keeps to its corner.
  claim result.width <= 64 and 2 * result.width <= max(4, min(window.width, window.height))
  claim result.width >= 16 or min(window.width, window.height) < 32
  claim 4 * (result.x - window.x) <= result.width
    and 4 * (window.bottom() - result.bottom()) <= result.width

  shorter = min(window.width, window.height)
  side = max(2, min((shorter / 6).clamp(16, 64), shorter / 2) / 2 * 2)
  margin = side / 8 * 2
  Rect { x: window.x + margin, y: window.bottom() - margin - side, width: side, height: side }
}

// Each sample looks at this many points each way, which smooths the edges.
const points = 4

const points_per_sample: u16 = points * points

// How many of a sample's points the badge covers, and the sum of its values at those.
data Ink { covered: u16, total: u16 }

// The inks of as many samples as are blended at once. Those past the badge's edge are clear.
const run = 32
type Run { covered: [u16; run] = [0; run], total: [u16; run] = [0; run] }

// The badge at one size, with a square of inks for each channel.
pub type Badge { pub readonly side: EvenSide, runs: List<List<Run>> }
  claim @runs.size == Channel.all.size
  claim every channel: Channel {
    is_square(@runs[Int(channel)], @side / channel.step, channel)
  }

// The ink of a sample in a row that's been padded to whole runs.
spec fn padded_ink(x: Int, y: Int, width: Int, channel: Channel) -> Ink {
  if 0 <= x < width and 0 <= y < width <= max_side {
    ink_at(x, y, width, channel)
  } else {
    Ink { covered: 0, total: 0 }
  }
}

spec fn Run.holds(self, number: Int, y: Int, width: Int, channel: Channel) -> Bool {
  every k in 0..run {
    Ink { covered: @covered[k], total: @total[k] }
      == padded_ink(number * run + k, y, width, channel)
  }
}

spec fn is_square(runs: [Run], width: Int, channel: Channel) -> Bool {
  per_row = (width + run - 1) / run
  runs.size == width * per_row and every y in 0..width {
    every number in 0..per_row { runs[y * per_row + number].holds(number, y, width, channel) }
  }
}

// A sample at a position in a badge that's `width` samples wide, once the badge is laid over it.
// Outside the badge, it stays as it is.
pub spec fn with_badge(behind: u8, x: Int, y: Int, width: Int, channel: Channel) -> u8 {
  opaque

  claim if not (0 <= x < width and 0 <= y < width) { result == behind }

  ink = padded_ink(x, y, width, channel)
  u8.wrap((behind * (16 - ink.covered) + ink.total + 8) / 16)
}

pub fn Badge.new(side: EvenSide) -> Badge {
  claim result.side == side

  Badge { side, runs: Channel.all.map(channel => square_of(side / channel.step, channel)) }
}

fn square_of(width: Side, channel: Channel) -> List<Run> {
  claim is_square(result, width, channel)

  per_row = width.ceil_div(run)
  List.filled_by(width * per_row, at => run_at(at % per_row, at / per_row, width, channel))
}

fn run_at(number: Coordinate, y: Coordinate, width: Side, channel: Channel) -> Run {
  require y < width

  claim result.holds(number, y, width, channel)

  var inks = Run {}
  for k in 0..run {
    x = number * run + k
    ink = if x < width { ink_at(x, y, width, channel) } else { Ink { covered: 0, total: 0 } }
    (inks.covered[k], inks.total[k]) = (ink.covered, ink.total)
  }

  inks
}

// Lays one of the badge's rows over the samples that are behind it. They have to go on to a
// multiple of 32, and those past the badge stay as they are.
pub simd fn Badge.blend_row(self, channel: Channel, y: Coordinate, edit behind: [u8]) {
  spec width = @side / channel.step
  proved require y < width, width + run <= behind.size

  claim every x, sample in behind { sample == with_badge((old behind)[x], x, y, width, channel) }

  runs_per_row = (@side / channel.step).ceil_div(run)
  for number, inks in @runs[Int(channel)].chunk(y, runs_per_row) {
    invariant every x, sample in behind {
      sample
        == if x < number * run {
          with_badge((old behind)[x], x, y, width, channel)
        } else {
          (old behind)[x]
        }
    }

    prove inks.holds(number, y, width, channel)
    edit samples = behind.chunk(number, run)
    for k in 0..run {
      clear = u16(samples[k]) * (points_per_sample - inks.covered[k])
      samples[k] = u8((clear + inks.total[k] + points_per_sample / 2) / points_per_sample)
    }
  }
}

// The ink of one sample, in a badge that's `width` samples wide.
fn ink_at(x: Coordinate, y: Coordinate, width: Side, channel: Channel) -> Ink {
  claim never panics
  claim result.covered <= points_per_sample and result.total <= 255 * result.covered

  var ink = Ink { covered: 0, total: 0 }
  radius = F64(width * points) / 2.0
  for down in y * points..(y + 1) * points {
    invariant ink.covered <= (down - y * points) * points and ink.total <= 255 * ink.covered

    for across in x * points..(x + 1) * points {
      if color_at((F64(across) + 0.5) / radius - 1.0, (F64(down) + 0.5) / radius - 1.0)
          is some(color) {
        ink.covered += 1
        ink.total += color.sample(channel)
      }
    }
  }

  ink
}

// The disc has a radius of 1 around the origin, and y points down.
pub fn color_at(x: F64, y: F64) -> Color? {
  if length(x, y) > 1.0 { return none }

  // The stroke has a gap on each side, to set it off from the microphone.
  along = ((x + y) / 2.0).clamp(-0.5, 0.5)
  from_stroke = length(x - along, y - along)
  is_icon = from_stroke <= 0.065 or (from_stroke > 0.14 and is_microphone(x, y))
  if is_icon { icon_color } else { disc_color }
}

fn is_microphone(x: F64, y: F64) -> Bool {
  is_head = length(x, y - y.clamp(-0.42, 0.0)) <= 0.21
  is_cradle = y >= 0.0 and 0.33 <= length(x, y) <= 0.45
  is_stem = x.abs() <= 0.06 and 0.4 <= y <= 0.68
  is_head or is_cradle or is_stem
}

fn length(x: F64, y: F64) -> F64 { (x * x + y * y).sqrt() }
