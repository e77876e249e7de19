# Notes

## Open questions about the spec
None.

## Rules that always hold
1. Nobody's color leaks into my tile, however the spotlight moves: tiles begin and end on even
   pixels, lie inside the picture and never overlap.
2. In the plain grid, and within the strip, everyone's tile is the same size, and no other number of
   columns would make it larger.
3. No screen is cropped, and no camera loses more than half of its frame. Whenever my screen is
   shown, all of it is scaled into my tile, and nothing but my badge covers it.
4. Whenever I have a tile, it shows my mute and, unless I'm blanked, my newest frame, however late
   my next one is and however long I went without a tile. While I stay, my picture never goes back
   in time, even after I've been blanked.
5. A device that copies just the changed blocks has the whole picture, however the spotlight moves,
   and is sent no block that it already has.
6. A tile is repainted when it has something new to show, and only then. Whoever rejoins counts as
   new, and so does whoever gets a tile back after a picture without one. Going blank after showing
   a frame is something new, and so is a frame that's placed differently, even if its tile hasn't
   moved. A tile that was blank and still is has no new frame to show, whatever came in between.
7. Nothing that a caller sends or does makes the package panic, which would end everyone's call.
8. In the spotlight, my tile is never narrower or shorter than it would be in the plain grid. If
   half of my camera's frame can fill the largest area of the tile shape there, my video is at least
   that large.
9. While I'm blanked, no picture that's made shows anything of my video, wherever my tile moves.
   Once I'm blanked as of some time, and while I stay, none shows a frame of mine from that time or
   earlier.
10. Blanking me moves no tile, and changes nobody's mute and nobody else's frame.

## Other rules
- A camera is cropped around its middle to fill its tile. If that would cut off more than half of
  the frame, as for an upright phone, it's padded instead.
- Where the spotlight's tile would pad a camera, the camera is cropped around its middle to fill the
  largest area of the tile shape inside the border, unless that too would cut off more than half.
  The area's sides are rounded down to even numbers, it's centered as a padded frame is, and it has
  padding round it. That holds even if the whole frame, padded, would have covered more.
- Each frame says whether it's a camera's or a screen's, so a caller can switch at any time. Someone
  who shows both joins twice, with two ids.
- Frames that are smaller than their tile are enlarged.
- In the plain grid and the strip, "largest" means the most pixels at the tile shape. A tile's sides
  are those of the exact shape, each rounded down to an even number.
- If column counts tie, the fewest rows win, and then the fewest columns.
- The grid is centered, and so is a short last row.
- A caller who hasn't sent a frame has a blank tile. One who leaves and joins again goes to the end,
  unmuted, with no frame, no last timestamp and no blanking's time.
- Each id has one clock, which doesn't wrap or start again while its caller stays.
- Blanking drops a caller's frame at once, and lets its memory go. From the next picture on, their
  tile is that of a caller who hasn't sent a frame, with the badge if they're muted.
- A blanked caller keeps their place in the order, their mute, their last timestamp, and the
  spotlight or their place in its list. Their next frame that's kept, a camera's or a screen's, ends
  the blanking.
- A blanking's time may be any timestamp. It makes frames from then or earlier stale, even for a
  caller who had no frame, and never lets in one that would otherwise be stale. The caller's frame
  is dropped even if it's newer. A later blanking, with an earlier time or none, doesn't forget it.
- A caller without a tile can be blanked. Blanking one who has no frame, without a time, does
  nothing. Blanking anyone who isn't in the call is refused as an unknown caller, and keeps no time.
- A border is inside its tile, and is thinned to at most a quarter of the tile's shorter side.
- The mute badge lies over the bottom left corner of any tile, even a screen's.
- The picture is full when another caller would make the plain grid's tiles smaller than 2 by 2
  pixels, whether or not anyone has the spotlight.
- The first `compose` lists every block. Later ones compare with the picture before, so a device
  that has missed one needs the whole picture.
- Shrinking averages the pixels that are covered, and enlarging blends the nearest ones. Beyond 128
  times, some rows and columns may get no weight.
- Samples aren't converted, so all frames should use the same color space. The default colors, the
  badge and `Color.from_rgb` use BT.601 in video range.
- A request for the spotlight replaces the last one whole, and shows in the next picture. Nothing
  else gives anyone the spotlight, and ending it when there's none does nothing.
- A request that names anyone who isn't in the call changes nothing. It's refused for the first such
  caller, starting with the spotlight's and then going down the list.
- The spotlight ends when its caller leaves, and a listed caller who leaves drops off the list.
  Rejoining restores neither.
- The strip has the listed callers in the list's order, and then the rest in order of joining,
  without repeats or the spotlight's caller. It shows the first of these, up to the limit, which is
  5 by default, and no more than a picture of the strip's size has room for.
- The strip is on the right if the picture's proportions are wider than the tile shape, and at the
  bottom if they're narrower. If they're the same, it's on the right, unless the picture is taller
  than it is wide.
- The strip takes a fifth of the width on the right, or of the height at the bottom, rounded down to
  an even number. Its tiles are laid out as in a picture of that size.
- The spotlight's tile is all the rest of the picture, or the whole of it if the strip shows nobody.
  Every tile crops, pads, and has its border and badge at its own size.
- Callers without a tile are still in the call, and their frames and mutes are taken. The lists of
  tiles and of repainted callers leave them out, and give the spotlight first and then the strip.
