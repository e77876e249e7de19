# gallery
A Stet package that combines everyone in a video call into one picture, for devices that can only
decode one stream. It picks the grid, or shows one caller large beside a strip of others. It crops
or pads each caller's frame, and scales it into the shared planes, with borders and mute badges. It
repaints only the tiles that have something new, and lists the blocks that changed. Frames and the
picture are 8-bit I420: full-resolution brightness and two half-resolution color planes. It paints a
large update on all idle cores, with the same result as on one, and uses no files, network or clock.

Add it to your program with `stet add PATH/TO/THIS/FOLDER video/gallery`. Your first `stet prove`
then takes up to about a minute longer, since it proves again that the package can't panic.

```stet
import video/gallery { Color, Frame, Gallery, Picture }

fn main() {
  var call = Gallery(1280, 720)
  call.join(1)
  call.join(2)
  call.set_muted(2, true)

  // For a decoder's planes, write Picture(width, height, luma, blue, red).
  face = Picture.filled(640, 480, Color.from_rgb(230, 180, 150))
  slides = Picture.filled(1024, 768, Color.from_rgb(255, 255, 255))
  _ = call.submit(1, Frame { picture: face, timestamp: 100 })
  _ = call.submit(2, Frame { picture: slides, timestamp: 7, content: :screen })
  Console.print("{call.compose().changed_blocks.size} blocks")  // 3600 blocks

  // Caller 2 is late, and keeps their last frame.
  brighter = Picture.filled(640, 480, Color.from_rgb(240, 190, 160))
  _ = call.submit(1, Frame { picture: brighter, timestamp: 133 })
  update = call.compose()
  Console.print("{update.repainted}, {update.changed_blocks.size} blocks")  // [1], 920 blocks

  // Show the slides large, with caller 1 in a strip beside them.
  call.set_spotlight(2)
  _ = call.compose()
  Console.print("{call.tiles().map(tile => tile.area.width)}")  // [1024, 256]

  // Caller 1 turns their camera off, at 150 on the clock of their frames.
  call.blank(1, as_of: 150)
  Console.print("{call.compose().repainted}")  // [1]

  // Give these planes and the changed blocks to your encoder.
  picture = call.picture()
  Console.print("{picture.luma.samples.size} {picture.blue.samples.size}")  // 921600 230400
}
```

| Call | What it does |
|-|-|
| `Gallery(width, height, tile_shape, style)` | Starts a call. The sides have to be even, so check outside numbers with `EvenSide.of(n)`. The last two are optional: tiles are 16:9, and a `Style` has the colors and the border's width. |
| `join(id)`, `leave(id)` | Adds or removes a caller. The plain grid is in order of joining. |
| `submit(id, frame)` | Takes over a frame and returns `:kept`, or returns `:stale` if its timestamp isn't larger than that caller's last, or than a time that they were blanked as of. |
| `blank(id, as_of)` | Drops a caller's frame and frees it, for when they turn their camera off or stop sharing. From the next picture on, their tile looks as if they'd sent nothing. They keep their place, their mute and any spotlight. `as_of` is optional, and is the time at which their video went off. It comes back with their next frame that's newer than the dropped one, and than every time that was given. |
| `set_muted(id, is_muted)` | Shows or hides the badge. |
| `set_spotlight(id, strip_limit, first_in_strip)` | Shows a caller large, with a strip of others on the right or at the bottom. The last two are optional: the strip has at most 5 tiles, and takes the listed callers first and then the rest in order of joining. Each request replaces the last one whole. |
| `end_spotlight()` | Goes back to the plain grid, as happens when the spotlight's caller leaves. |
| `compose()` | Updates the picture. Returns the 16 by 16 blocks that differ from the last picture, and the callers that were repainted. |
| `picture()` | Lends the picture that `compose` made, without copying it. |
| `tiles()` | Says who has a tile in the next picture, and where, as for labels or taps. The spotlight's comes first, and callers who don't fit its strip are left out. After a `join`, a `leave` or a change of spotlight, that differs from `picture()` until you call `compose`. |
| `has(id)`, `is_muted(id)`, `frame_of(id)`, `spotlight()`, `size()`, `capacity()` | Read the call's state. |
| `Picture(width, height, luma, blue, red, luma_stride, color_stride)` | Makes a picture of up to 65,536 pixels a side, odd or even. The strides are optional. It fails with `BadPlane` if a side is out of range or a plane's size is wrong, so a decoder's numbers need no check first. |

`join`, `leave`, `submit`, `blank`, `set_muted` and `set_spotlight` fail with a `Refusal` for an
unknown caller, a second join or a full picture. A caller without a tile is still in the call, and
can send, mute and be blanked as ever. [NOTES.md](NOTES.md) has the finer rules.

A camera that the spotlight's tile would pad, such as an upright phone's among square tiles, is
cropped to the largest area of the tile shape instead, if it keeps at least half of its frame.
Borders and rounding can still leave a video smaller in the spotlight than in the grid. A lone
square camera in 2340x1080 goes from 1916 pixels wide to 1912, and a camera that only just keeps
half in the grid may be padded in the spotlight.

## What a service has to do
A frame is newer if its timestamp is larger, and whoever rejoins starts afresh. So:
- **Unwrap timestamps** that wrap, as RTP's do. Otherwise every frame after the wrap is stale.
- **Keep one clock for each id.** If a camera and a screen share an id but not a clock, the one
  that's behind is always stale. A timestamp far in the future freezes its caller until they rejoin.
- **Use a new id on rejoining,** if old frames may still arrive. Under the old id, they'd be shown.

Blanking keeps the last timestamp, so an older frame that was delayed stays hidden. But any newer
one that's kept ends it, and the last picture isn't touched. So:
- **Give the time at which the video went off,** on the clock of that caller's frames. Those that
  were still on their way are then stale. A time far in the future keeps a caller blank until they
  rejoin, since no later `blank` takes it back.
- **If you have no time, stop submitting before you blank.** Drop the frames that are still queued
  or on their way, or one of them will be shown and stay. Submit again once the camera is back on,
  with the same clock.
- **Call `compose` after you blank,** before you send `picture()` to anyone.
- **Send the whole picture to a device that has missed an update.** Only one update lists the blocks
  of a tile that goes blank, so a device that misses it keeps showing that caller's face.

The mute badge lies over a corner of any tile, so **leave a screen's id unmuted** to keep it clear.

**Cut off a decoder's spare rows.** H.264 codes a frame of 1920 by 1080 in planes of 1,088 rows,
which `Picture(…)` refuses with `BadPlane`. Cut each plane to its stride times the rows that are
shown, which for color is half the height, rounded up:

```stet
fn picture_of_1080_rows(
  take luma: List<u8>,
  take blue: List<u8>,
  take red: List<u8>,
  luma_stride: gallery.Side,
  color_stride: gallery.Side,
) -> Picture {
  luma.truncate(luma_stride * 1080)
  blue.truncate(color_stride * 540)
  red.truncate(color_stride * 540)
  Picture(1920, 1080, luma, blue, red, luma_stride, color_stride)
}
```

## Demo
This plays a made-up call in which people join, mute, stall, turn a camera off, share a screen in
the spotlight and leave. It saves a video of 47 MB, which mpv, VLC or ffplay can open.

    stet build demo/main.stet -o tmp/demo && tmp/demo tmp/call.y4m

## Speed
These are median times on an AMD EPYC with AVX-512. `STET_CORES=1` keeps a program to one core. To
time `compose` yourself, run `stet build bench/main.stet -o tmp/bench && tmp/bench`.

| New frames | Picture | One core | Four cores |
|-|-|-:|-:|
| 4 of 1280x720 | 1280x720 | 0.21 ms | 0.12 ms |
| 9 of 640x480 | 1280x720 | 0.19 ms | 0.11 ms |
| 25 of 1280x720 | 1920x1080 | 1.4 ms | 0.65 ms |
| 49 of 320x180 | 1280x720 | 0.27 ms | 0.17 ms |
| 1 of 320x180, among 49 callers | 1280x720 | 0.009 ms | 0.009 ms |

Ten frames of 1280x720, with one in the spotlight and five in its strip, take about one and a half
times as long as the first row. Frames of callers without a tile aren't scaled.

bench/service.stet plays 20 seconds of a service with eight calls of 4 to 49 callers, whose frames
don't fit in the cache. There `compose` mostly waits for memory, and the rest of the run is the
caller copying frames. The peak is 215 MB, nearly all of it for each caller's last frame and the
pictures.

| The calls take turns | In `compose` | The whole run |
|-|-:|-:|
| One core | 3.0 s | 5.9 s |
| Four cores | 1.6 s | 5.3 s |
| One core, without AVX-512 | 5.0 s | 7.9 s |
| Four cores, without AVX-512 | 2.1 s | 5.8 s |

A service with many calls does best to run them on its own threads. With the eight in a parallel
loop, the whole run takes 2.5 s, and peaks at about 250 MB.

Each `leave` and `compose` visits every caller, so emptying a call one by one takes 4 ms for 1,000
callers, and 6 s for 40,000. To end a call, just drop its Gallery.

## What's proved
These hold for every size of picture and frame, whatever a service asks for and in whatever order.
To read the claims, start at `compose` in gallery.stet, and at proved.stet.

**The picture**
- After `compose`, every sample is right, however little was repainted. Inside a tile it's the
  border, the padding or the caller's newest frame, under the badge if they're muted, however long
  they went without a tile. Outside the tiles it's the background.
- No color leaks. A caller's tile depends only on where it is, the style, and their own frame and
  mute, and for a camera on whether it has the spotlight, and then on the tile shape. Nothing that
  anyone else has sent can show in it.
- Scaling takes a weighted mean down the frame and then across it, and rounds each to the nearest
  level. A frame of one color keeps that color.
- Every row and column of the part that's shown counts toward its brightness, unless it's shrunk
  more than 128 times.
- The changed blocks are exactly those that differ from the last picture, once each and in reading
  order. The first picture lists them all.
- A tile is repainted exactly when it wasn't in the last picture, has moved or gone blank, has a
  newer frame or another mute, or has its frame placed differently. A caller who has left and
  rejoined counts as new.
- Only `compose` changes the picture.

**The layout**
- Tiles begin and end on even pixels, lie inside the picture and never overlap.
- In the plain grid, everyone has a tile, and all are the same size. They have the wanted shape,
  apart from rounding, and go from left to right and then down, in the order of joining. The grid
  and each of its rows are centered.
- No other number of columns gives tiles with more pixels. A tie goes to the fewest rows, and then
  the fewest columns.
- A newcomer is refused only when no grid has room for them, even with tiles whose shorter side is
  2 pixels.
- A screen is never cropped, and no camera loses more than half of its frame.
- A camera is cropped around its middle to fill the space inside the border, if half of it is enough
  for that. Failing that, in the spotlight alone, it fills the largest area of the tile shape in the
  middle of that space, if half of it is enough for that. Otherwise it's shown whole.
- A frame that's shown whole is centered, and as large as fits. Only rounding stretches a frame.
- A border is the same on all sides. It's as wide as the style says, unless that's more than a
  quarter of the tile's shorter side, and then it's thinned no further than it has to be.
- The badge is a square of 16 to 64 pixels in the bottom left corner, inside the border. In a small
  tile it shrinks to at most half the width and height of that space, but never below 2 pixels.

**The spotlight**
- Its tile is never narrower or shorter than a tile of the plain grid would be.
- If half of its camera's frame can fill the largest area of the tile shape inside its border, with
  sides rounded down to even numbers, the video is at least that wide and that high.
- The strip takes a fifth of the picture, rounded down to an even number, on the right or at the
  bottom as NOTES.md says. Its tiles are those of a plain grid of that size. The spotlight's tile is
  all the rest, or the whole picture if the strip shows nobody.
- The strip has the listed callers and then the rest in order of joining, without repeats or the
  spotlight's caller. It has as many as the limit, its room and the call's size allow.
- A request is refused just when it names someone who isn't in the call, and then changes nothing.
  Otherwise it replaces the last one whole.
- The spotlight ends when it's told to or its caller leaves, and a listed caller who leaves drops
  off the list. Otherwise only a new request changes it. It has no say in who may join, or in the
  plain grid's order.

**Blanking**
- A blanked caller has no frame until they send one that's newer than the dropped one, and than
  every time that they were blanked as of, whatever else happens while they stay. The first such
  frame is kept.
- No picture that `compose` makes meanwhile shows anything of their video. It's the same picture,
  whatever they had sent.
- Once a caller is blanked as of some time, and while they stay, no picture that `compose` makes
  shows a frame of theirs from that time or earlier.
- Blanking moves no tile. It leaves the order, the spotlight, every mute and everyone else's frame
  as they were.
- It's refused just for someone who isn't in the call. If it's refused, or the caller has no frame
  and it gives no later time, nothing changes.

**The callers**
- While a caller stays, only a newer frame replaces theirs, and only `blank` drops it. A newer frame
  is always kept, unless they were blanked as of its time or later. Nothing that's done to one
  caller changes another's frame or mute.
- `Picture(…)` accepts every frame whose sides are in range and whose planes are the right size, and
  no other.
- The package never panics, apart from the checks below, and `compose` always ends. A frame that's
  made by `Picture(…)`, submitted and composed can't cause a panic, whatever its numbers are.

### Where the proofs stop
- They take it as given that memory doesn't run out, that std keeps its claims, and that a parallel
  loop and vector code give a plain loop's result.
- "Newer" only means a larger timestamp since the caller joined. So a frame that was on its way when
  the camera went off ends a blanking that gave no time, or too early a one. See
  [What a service has to do](#what-a-service-has-to-do).
- The rules on the picture take the places of tiles, frames and badges from the package's own code.
  Those places are proved to follow the rules on the layout, which leave some room for rounding.
  They take the badge's artwork from the code too, so it's only tested that a badge can be seen.
- Column counts are compared by the code's own formula for a tile's size. The result is proved to be
  no smaller than any even tile of exactly the wanted shape that fits. At 16:9 those come in steps
  of 32 by 18 pixels, and that the formula wastes no room between two steps is only tested.
- A screen is never cropped, but the badge can cover a corner of it, and a line that's thin and
  faint can round away.

## What's checked as it runs
The numbers that you choose have to fit their types, as in `Gallery(…)`, `Shape`, `Style` and
`Picture.filled`, and a strip's limit can't be negative. `color_at` and `row` have to be given a
position inside the picture. Otherwise they panic.

## What's only tested
Generated calls are compared with tests/model.stet, which lays out, scales and redraws every picture
by itself. It shares only the badge's artwork with the real code, and a sketch pins that.
- Which way sizes and margins are rounded, and the badge's exact size and its look.
- That the formula for the weights, which the claims are written in, agrees with a slow, plain
  scaler's count of what an output covers.
- That the built package agrees with the model on real threads and vector instructions, even while
  other calls compete for the cores, and with rows that are too wide for the stack.
- Which reason a refusal gives and which caller it names, that a strip's limit is 5 by default, and
  that `Color.from_rgb` follows BT.601.
- That blanking frees a frame's memory, which was measured by hand. When 40 callers in turn send a
  frame of 3840x2160 and are blanked, the peak is 15 MB. Without blanking it's 484 MB. The freed
  memory is used again, but may not go back to the system.
- That a program which adds the package can prove and run the example above. That's in
  slow/importer.sh, which the gate doesn't run.
