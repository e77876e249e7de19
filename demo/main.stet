// Plays a short made-up call, prints what changed in each picture, and saves the pictures as a
// video that players such as mpv, VLC and ffplay can open.

import gallery { Color, Frame, Gallery }
import io
import ./scenes { Look }

const width = 960
const height = 540
const pictures_per_second = 10
const ticks = 60
const sharing_starts = 32
const camera_goes_off = 26
const camera_comes_on = 40

table Person | width: Int | height: Int | joins: Int | leaves: Int {
  ann        | 640        | 360         | 0          | 60
  bo         | 320        | 240         | 5          | 60
  cy         | 270        | 480         | 12         | 50
  dee        | 161        | 121         | 18         | 60
  eli        | 480        | 270         | 24         | 60
}

fn look_of(person: Person) -> Look {
  n = u8(Int(person))
  Look {
    wall: Color.from_rgb(120 + 25 * n, 200 - 12 * n, 210 - 18 * n),
    skin: Color.from_rgb(245 - 26 * n, 205 - 28 * n, 170 - 27 * n),
    hair: Color.from_rgb(150 - 32 * n, 85 - 17 * n, 30),
    shirt: Color.from_rgb(200 - 45 * n, 70 + 10 * n, 60 + 35 * n),
    pace: 2.0 + 0.4 * F64(n),
  }
}

// For a while Bo's network stalls and Cy's camera is off, and Eli shares a screen.
fn frame_from(person: Person, tick: Int, is_muted: Bool) -> Frame? {
  seconds = F64(tick) / F64(pictures_per_second)
  if person == :bo and 30 <= tick < 45 { return none }
  if person == :cy and camera_goes_off <= tick < camera_comes_on { return none }
  if person == :eli and tick >= sharing_starts {
    return Frame { picture: scenes.slide(1024, 768, seconds), timestamp: tick, content: :screen }
  }

  picture = scenes.face(person.width, person.height, look_of(person), seconds, not is_muted)
  Frame { picture, timestamp: tick }
}

fn play(edit call: Gallery, tick: Int) {
  for person in Person.all {
    id = Int(person)
    if tick == person.joins { call.join(id) }
    if tick == person.leaves { call.leave(id) }
    if not call.has(id) { continue }
    if person == :eli and tick == sharing_starts { call.set_spotlight(id) }
    if person == :cy and tick == camera_goes_off { call.blank(id, as_of: tick) }

    is_muted = person == :dee or (person == :ann and tick >= 36)
    call.set_muted(id, is_muted)
    if frame_from(person, tick, is_muted) is some(frame) { _ = call.submit(id, frame) }
  }
}

fn main() -> u8 {
  [path] = Env.args() else {
    Log.line("usage: demo OUTPUT.y4m")
    return 2
  }

  var call = Gallery(width, height)
  var video = concat(["YUV4MPEG2 W{width} H{height} F{pictures_per_second}:1 Ip A1:1 C420jpeg\n"])
  for tick in 0..ticks {
    play(edit call, tick)
    update = call.compose()
    tiles = "{update.repainted.size} of {call.tiles().size} tiles repainted"
    Console.print("picture {tick}: {tiles}, {update.changed_blocks.size} blocks changed")

    picture = call.picture()
    video.extend("FRAME\n")
    video.extend(picture.luma.samples)
    video.extend(picture.blue.samples)
    video.extend(picture.red.samples)
  }

  io.save("{path}", video)
  0
}
