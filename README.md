# gallery
This Stet package combines everyone in a video call into one picture, for devices that can only
decode one stream. Your service tells it who is in the call, and hands it their frames. It lays the
callers out in a grid, or puts one in the spotlight beside a strip of others, and scales each frame
into its tile, with a border and a mute badge. You get back the picture, and a list of the blocks
that have changed, to give to your encoder.

Frames and the picture are 8-bit I420, which has full-resolution brightness and two half-resolution
color planes. The package paints a large update on all idle cores, and uses no files, network or
clock.

## Getting started
Make a program, or go to one that you have, and add the package:

    stet new service tool empty
    cd service
    stet add PATH/TO/THIS/FOLDER video/gallery

**Expect to wait the first time.** On four cores, your first `stet add` and `stet build` take about
two minutes together, nearly all of it in `stet add`. Your first `stet prove` takes up to about a
minute more, since it proves again that the package can't panic. Stet caches that work, so later
builds take seconds at most.

Save this as src/main.stet, and run it with `stet run src/main.stet`. The comment after each
`Console.print` shows what it prints.

```stet
import video/gallery { Color, Frame, Gallery, Picture }

fn main() {
  var call = Gallery(1280, 720)
  call.join(1)
  call.join(2)
  call.set_muted(2, true)

  // For a decoder's planes, write Picture(width, height, luma, blue, red).
  face = Picture.filled(640, 480, Color.from_rgb(230, 180, 150))
  slides = Picture.filled(1024, 768, Color.from_rgb(255, 255, 255))
  _ = call.submit(1, Frame { picture: face, timestamp: 100 })
  _ = call.submit(2, Frame { picture: slides, timestamp: 7, content: :screen })
  Console.print("{call.compose().changed_blocks.size} blocks")  // 3600 blocks

  // Caller 2 is late, and keeps their last frame.
  brighter = Picture.filled(640, 480, Color.from_rgb(240, 190, 160))
  _ = call.submit(1, Frame { picture: brighter, timestamp: 133 })
  update = call.compose()
  Console.print("{update.repainted}, {update.changed_blocks.size} blocks")  // [1], 920 blocks

  // Show the slides large, with caller 1 in a strip beside them.
  call.set_spotlight(2)
  _ = call.compose()
  Console.print("{call.tiles().map(tile => tile.area.width)}")  // [1024, 256]

  // Caller 1 turns their camera off, at 150 on the clock of their frames.
  call.blank(1, as_of: 150)
  Console.print("{call.compose().repainted}")  // [1]

  // Give these planes and the changed blocks to your encoder.
  picture = call.picture()
  Console.print("{picture.luma.samples.size} {picture.blue.samples.size}")  // 921600 230400
}
```

## The calls
| Call | What it does |
|-|-|
| `Gallery(width, height, tile_shape, style)` | Starts a call, whose picture has that size. |
| `Picture(width, height, luma, blue, red, luma_stride, color_stride)` | Takes over a decoder's planes. |
| `join(id)`, `leave(id)` | Adds or removes a caller. |
| `submit(id, frame)` | Takes over a frame, and returns `:kept` or `:stale`. |
| `blank(id, as_of)` | Drops a caller's frame, when their camera or screen goes off. |
| `set_muted(id, is_muted)` | Shows or hides a caller's badge. |
| `set_spotlight(id, strip_limit, first_in_strip)` | Shows a caller large. |
| `end_spotlight()` | Goes back to the plain grid. |
| `compose()` | Updates the picture, and returns the changed blocks and the repainted callers. |
| `picture()` | Lends the picture, without copying it. |
| `tiles()` | Says who has a tile in the next picture, and where, as for labels or taps. |
| `has(id)`, `is_muted(id)`, `frame_of(id)`, `spotlight()`, `size()`, `capacity()` | Read the call's state. |

You can leave out `tile_shape`, which is then 16:9, and `style`, which has the colors and the
border's width. You can also leave out the strides, `as_of`, `first_in_strip`, and `strip_limit`,
which is then 5.

`join`, `leave`, `submit`, `blank`, `set_muted` and `set_spotlight` fail with a `Refusal` for an
unknown caller, a second join or a full picture.

## What a service has to do
**With timestamps.** The package knows a newer frame only by its larger timestamp.
- Unwrap timestamps that wrap, as RTP's do. Otherwise every frame after the wrap is stale.
- Keep one clock for each id. If a camera and a screen share an id but not a clock, the one that's
  behind is always stale. A timestamp far in the future freezes its caller until they rejoin.
- Use a new id on rejoining, if old frames may still arrive. Under the old id, they'd be shown.

**When a camera goes off.**
- Give `blank` the time at which the video went off, on the clock of that caller's frames, so that
  those which were still on their way are stale. A time far in the future keeps a caller blank until
  they rejoin, since no later `blank` takes it back.
- If you have no time, stop submitting before you blank. Drop the frames that are still queued or on
  their way, or one of them will be shown and stay. Submit again once the camera is back on, with
  the same clock.
- Call `compose` after you blank, before you send `picture()` to anyone.

**With the picture.**
- Send the whole picture to a device that has missed an update. Only one update lists the blocks of
  a tile that goes blank, so a device that misses it keeps showing that caller's face.
- Leave a screen's id unmuted to keep the screen clear, since the badge lies over a corner of any
  tile.

**With numbers and planes.**
- Check the numbers that you choose, since they're checked as the program runs, and a bad one
  panics. They have to fit their types, as in `Gallery(…)`, `Shape`, `Style` and `Picture.filled`.
  The picture's sides have to be even, which `EvenSide.of(n)` tests, and a strip's limit can't be
  negative. `color_at` and `row` need a position inside the picture.
- Send all frames in one color space, since samples aren't converted. The default colors, the badge
  and `Color.from_rgb` use BT.601 in video range.
- Cut off a decoder's spare rows. H.264 codes a frame of 1920 by 1080 in planes of 1,088 rows, which
  `Picture(…)` refuses. Cut each plane to its stride times the rows that are shown, which for color
  is half the height, rounded up:

```stet
fn picture_of_1080_rows(
  take luma: List<u8>,
  take blue: List<u8>,
  take red: List<u8>,
  luma_stride: gallery.Side,
  color_stride: gallery.Side,
) -> Picture {
  luma.truncate(luma_stride * 1080)
  blue.truncate(color_stride * 540)
  red.truncate(color_stride * 540)
  Picture(1920, 1080, luma, blue, red, luma_stride, color_stride)
}
```

## The rules
### Callers and their frames
A newcomer goes last in the order of joining, unmuted and with no frame. Whoever rejoins starts
afresh, with no earlier timestamp held against them. A newcomer is refused only when no plain grid
has room for them, even with tiles whose shorter side is 2 pixels.

A frame is kept if it's newer than every frame that its caller has sent since they joined, and than
every time that they were blanked as of. Otherwise it's stale, and changes nothing. A late caller
keeps their last frame, which only `blank` or `leave` drops. Nothing that's done to one caller
changes another's frame or mute.

A decoder's numbers need no check first. `Picture(…)` accepts every frame whose sides are from 1 to
65,536 pixels, odd or even, and whose planes are the right size. It fails with `BadPlane` for any
other. Submitting and composing a frame can't cause a panic, whatever its numbers are.

### The picture
Only `compose` changes the picture, so `tiles()` can be ahead of it until then. Afterward every
sample is right, however little was repainted. A tile shows its border, its padding and its caller's
newest frame, if they have one, under the badge if they're muted. The rest is background.

No color leaks. Tiles begin and end on even pixels, lie inside the picture and never overlap. A tile
depends only on where it is, the style, and its own caller's frame and mute, and for a camera on
whether it has the spotlight, and then on the tile shape.

The changed blocks are exactly the blocks of 16 by 16 pixels that differ from the last picture, once
each and in reading order. The first picture lists them all. A tile is repainted exactly when it
wasn't in the last picture, has moved or gone blank, has a newer frame or another mute, or has its
frame placed differently. Whoever rejoins counts as new.

### The plain grid
Everyone has a tile, and all are the same size. They have the tile shape, apart from rounding, and
no other number of columns gives them more pixels. They go from left to right and then down, in the
order of joining. The grid and each of its rows are centered.

### Cropping and scaling
A screen is never cropped, and no camera loses more than half of its frame. A camera is cropped
around its middle to fill the space inside the border, if half of its frame is enough for that.
Failing that, in the spotlight alone, it fills the largest area of the tile shape in the middle of
that space, if half is enough for that. Any other frame is shown whole, centered and as large as
fits, with padding around it. Only rounding stretches a frame.

Scaling takes a weighted mean down the frame and then across it, and rounds each to the nearest
level, so a frame of one color keeps that color. Every row and column of the part that's shown
counts toward its brightness, unless it's shrunk more than 128 times.

### The spotlight
A strip takes a fifth of the picture, on the right or at the bottom, and its tiles are those of a
plain grid of that size. The spotlight's tile is all the rest, or the whole picture if the strip
shows nobody. It's never narrower or shorter than a tile of the plain grid would be. If half of
its camera's frame can fill the largest area of the tile shape inside its border, with sides rounded
down to even numbers, the video is at least that wide and that high.

The strip has the callers in `first_in_strip` and then the rest in order of joining, without repeats
or the spotlight's caller. It has as many as its limit, its room and the call's size allow, and
`tiles()` lists them after the spotlight's. Callers without a tile are still in the call, and can
send, mute and be blanked as ever.

Each request replaces the last one whole, unless it names someone who isn't in the call, and then
it's refused and changes nothing. The spotlight ends when it's told to or its caller leaves, and a
listed caller who leaves drops off the list. Nothing else changes it, and it has no say in who may
join, or in the plain grid's order.

### Blanking
A blanked caller has no frame until one of theirs is kept. Every picture that `compose` makes
meanwhile is the same, whatever they had sent. Once they're blanked as of some time, and while they
stay, no picture that it makes shows a frame of theirs from that time or earlier.

Blanking moves no tile, and leaves the order, the spotlight and every mute as they were. It's
refused just for someone who isn't in the call. If it's refused, or the caller has no frame and it
gives no later time, nothing changes.

## What's proved
Everything under [The rules](#the-rules) is proved, for every size of picture and frame, whatever a
service asks for and in whatever order. So are the finer rules in [NOTES.md](NOTES.md) on ties
between grids, the border's width, the badge's corner and range of sizes, and the strip's side and
size. It's also proved that `compose` always ends, and that the package never panics, apart from its
checks on the numbers that you choose. To read the claims, start at `compose` in gallery.stet, and
at proved.stet.

### Where the proofs stop
- They take it as given that memory doesn't run out, that std keeps its claims, and that a parallel
  loop and vector code give a plain loop's result.
- They know nothing of when a frame was shot, apart from its timestamp. So a frame that was on its
  way when the camera went off ends a blanking that gave no time, or too early a one.
- The rules on the picture take the places of tiles, frames and badges from the package's own code.
  Those places are proved to follow the other rules, which leave some room for rounding. They take
  the badge's artwork from the code too, so it's only tested that a badge can be seen.
- Column counts are compared by the code's own formula for a tile's size. The result is proved to be
  no smaller than any even tile of exactly the tile shape that fits. At 16:9 those come in steps of
  32 by 18 pixels, and that the formula wastes no room between two steps is only tested.
- A screen is never cropped, but the badge can cover a corner of it, and a line that's thin and
  faint can round away.
- Borders and rounding can leave a video smaller in the spotlight than in the grid. A lone square
  camera in 2340x1080 goes from 1916 pixels wide to 1912, and a camera that only just keeps half in
  the grid may be padded in the spotlight.

## What's only tested
Generated calls are compared with tests/model.stet, which lays out, scales and redraws every picture
by itself. It shares only the badge's artwork with the real code, and a sketch pins that.
- Tests alone show which way sizes and margins are rounded, and the badge's exact size and its look.
- The claims on scaling are written in a formula for the weights. Tests show that it agrees with a
  slow, plain scaler's count of what an output covers.
- Tests show that the built package agrees with the model on real threads and vector instructions,
  even while other calls compete for the cores, and with rows that are too wide for the stack. So it
  gives the same result on one core as on several.
- Tests show which reason a refusal gives and which caller it names, that a strip's limit is 5 by
  default, and that `Color.from_rgb` follows BT.601.
- Blanking frees a frame's memory, which was measured by hand. When 40 callers in turn send a frame
  of 3840x2160 and are blanked, the peak is 15 MB. Without blanking it's 484 MB. The freed memory is
  used again, but may not go back to the system.
- slow/importer.sh shows that a program which adds the package can prove and run the example above.
  `stet test` doesn't run it.

## Demo
This plays a made-up call in which people join, mute, stall, turn a camera off, share a screen in
the spotlight and leave. It saves a video of 47 MB, which mpv, VLC or ffplay can open.

    stet build demo/main.stet -o tmp/demo && tmp/demo tmp/call.y4m

## Speed
These are median times on an AMD EPYC with AVX-512. `STET_CORES=1` keeps a program to one core. To
time `compose` yourself, run `stet build bench/main.stet -o tmp/bench && tmp/bench`.

| New frames | Picture | One core | Four cores |
|-|-|-:|-:|
| 4 of 1280x720 | 1280x720 | 0.21 ms | 0.12 ms |
| 9 of 640x480 | 1280x720 | 0.19 ms | 0.11 ms |
| 25 of 1280x720 | 1920x1080 | 1.4 ms | 0.65 ms |
| 49 of 320x180 | 1280x720 | 0.27 ms | 0.17 ms |
| 1 of 320x180, among 49 callers | 1280x720 | 0.009 ms | 0.009 ms |

Ten frames of 1280x720, with one in the spotlight and five in its strip, take about one and a half
times as long as the first row. Frames of callers without a tile aren't scaled.

bench/service.stet plays 20 seconds of a service with eight calls of 4 to 49 callers, whose frames
don't fit in the cache. There `compose` mostly waits for memory, and the rest of the run is the
caller copying frames. The peak is 215 MB, nearly all of it for each caller's last frame and the
pictures.

| The calls take turns | In `compose` | The whole run |
|-|-:|-:|
| One core | 3.0 s | 5.9 s |
| Four cores | 1.6 s | 5.3 s |
| One core, without AVX-512 | 5.0 s | 7.9 s |
| Four cores, without AVX-512 | 2.1 s | 5.8 s |

A service with many calls does best to run them on its own threads. With the eight in a parallel
loop, the whole run takes 2.5 s, and peaks at about 250 MB.

Each `leave` and `compose` visits every caller, so emptying a call one by one takes 4 ms for 1,000
callers, and 6 s for 40,000. To end a call, just drop its Gallery.
