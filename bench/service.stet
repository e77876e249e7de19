// Plays a conferencing service's load: calls of 4, 9, 25 and 49 callers, side by side, at both
// picture sizes. It prints a checksum of all that they output, and logs where the time went.
//
// The calls take turns, unless the argument is `threads`, which plays them in a parallel loop.

import gallery { Content, Frame, Gallery, Picture, Rect, Update }
import random

const pictures_per_second = 30
const seconds = 20

// A frame's size, and the padding after each of its rows.
data Format { width: Int, height: Int, padding: Int = 0 }

const cameras = [
  Format { width: 1280, height: 720 },
  Format { width: 640, height: 480 },
  Format { width: 640, height: 360 },
  Format { width: 320, height: 180 },
  Format { width: 720, height: 1280 },
  Format { width: 1280, height: 720, padding: 64 },
  Format { width: 639, height: 479 },
  Format { width: 641, height: 361, padding: 31 },
  Format { width: 320, height: 180, padding: 32 },
  Format { width: 720, height: 1280, padding: 48 },
]

const screen = Format { width: 1920, height: 1080 }

// Every frame is cut from this noise, at a different place, as a stand-in for decoding it.
fn make_noise() -> List<u8> {
  var rng = random.new(1)
  List.filled_by(screen.width * screen.height + 4096, _ => u8(rng.below(256)))
}

fn decode(noise: [u8], format: Format, start: Int, pointer: Int?) -> Picture {
  luma_stride = format.width + format.padding
  color_stride = format.width.ceil_div(2) + format.padding
  color_size = color_stride * format.height.ceil_div(2)
  var luma = copy noise[start..][..luma_stride * format.height]
  if pointer is some(at) {
    for y in at..at + 16 { luma[y * luma_stride + at..][..16].fill(255) }
  }

  blue = copy noise[start + 1..][..color_size]
  red = copy noise[start + 2..][..color_size]
  Picture(format.width, format.height, luma, blue, red, luma_stride, color_stride) catch e {
    panic("{e}")
  }
}

data Member { id: Int, camera: Format }

// The first member shares a screen, and never leaves.
type Call {
  gallery: Gallery,
  members: List<Member> = [],
  usual_size: Int,
  next_id: Int = 0,
  rng: random.Rng,
  checksum: u64 = 0,
}

fn Call.new(size: Int, width: Int, height: Int) -> Call {
  var call = Call {
    gallery: Gallery(width, height),
    usual_size: size,
    rng: random.new(u64(size + width)),
  }

  for _ in 0..size { call.admit() }
  call
}

fn Call.admit(edit self) {
  id = @next_id
  @next_id += 1
  @members.push(Member { id, camera: cameras[(id + @usual_size) % cameras.size] })
  @gallery.join(id) catch e { panic("{e}") }
  @gallery.set_muted(id, id % 2 == 1) catch e { panic("{e}") }
}

// Someone mutes or unmutes, changes their frame's size, joins or leaves.
fn Call.stir(edit self) {
  at = 1 + @rng.below(@members.size - 1)
  id = @members[at].id
  match @rng.below(3) {
    0 => @gallery.set_muted(id, not @gallery.is_muted(id)) catch e { panic("{e}") }
    1 => @members[at].camera = cameras[@rng.below(cameras.size)]
    else => if @members.size < @usual_size {
      @admit()
    } else {
      @members.remove(at)
      @gallery.leave(id) catch e { panic("{e}") }
    }
  }
}

fn Call.send(edit self, id: Int, take picture: Picture, timestamp: Int, content: Content) {
  _ = @gallery.submit(id, Frame { picture, timestamp, content }) catch e { panic("{e}") }
}

fn Call.receive(edit self, noise: [u8], tick: Int) {
  if @rng.below(3 * pictures_per_second) == 0 { @stir() }
  if tick % (pictures_per_second / 5) == 0 {
    @send(@members[0].id, decode(noise, screen, 0, tick % 1000), tick, :screen)
  }

  for at in 1..@members.size {
    if @rng.below(5) == 0 { continue }
    timestamp = if @rng.below(50) == 0 { tick - 3 } else { tick }
    picture = decode(noise, @members[at].camera, @rng.below(4000), none)
    @send(@members[at].id, picture, timestamp, :camera)
  }
}

// Reads a row of each changed block, in every plane.
fn Call.read_out(edit self, update: Update, tick: Int) {
  picture = @gallery.picture()
  var sum = @checksum
  for block in update.changed_blocks { sum = sum *% 31 +% sample_of(picture, block, tick) }
  @checksum = sum
}

fn sample_of(picture: Picture, block: Rect, tick: Int) -> u64 {
  y = block.y + tick % block.height
  luma = picture.luma.row(y).load_le64(block.x) ^ picture.luma.row(y).load_le64(block.x + 8)
  luma
    +% picture.blue.row(y / 2).load_le64(block.x / 2)
    +% picture.red.row(y / 2).load_le64(block.x / 2)
}

fn take_turns(edit calls: [Call], noise: [u8]) {
  var receiving = 0s, composing = 0s, reading = 0s
  for tick in 0..seconds * pictures_per_second {
    for edit call in calls {
      start = Clock.monotonic()
      call.receive(noise, tick)
      received = Clock.monotonic()
      update = call.gallery.compose()
      composed = Clock.monotonic()
      call.read_out(update, tick)
      receiving += received - start
      composing += composed - received
      reading += Clock.monotonic() - composed
    }
  }

  Log.line(
    "making frames {receiving.ms()} ms, compose {composing.ms()} ms, reading {reading.ms()} ms"
  )
}

fn use_threads(edit calls: [Call], noise: [u8]) {
  for tick in 0..seconds * pictures_per_second {
    calls.parallel_each((_, edit call) => {
      call.receive(noise, tick)
      update = call.gallery.compose()
      call.read_out(update, tick)
    })
  }
}

fn main() {
  noise = make_noise()
  var calls = List<Call>()
  for (width, height) in [(1280, 720), (1920, 1080)] {
    for size in [4, 9, 25, 49] { calls.push(Call(size, width, height)) }
  }

  start = Clock.monotonic()
  if Env.args().any(arg => arg == "threads") {
    use_threads(edit calls, noise)
  } else {
    take_turns(edit calls, noise)
  }

  Log.line("{(Clock.monotonic() - start).ms()} ms in all")
  Console.print("{calls.map(call => call.checksum)}")
}
