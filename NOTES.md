# Notes

## Open questions about the spec
- **What shape is a tile?** The spec asks for the largest equal tiles, and gives no shape. With a
  free shape, five callers would get five thin strips. So tiles have a shape, which is 16:9 unless
  the settings give another, and "largest" means the most pixels at that shape.
- **Is a changed block one that was repainted, or one that differs?** Here it's one that differs, so
  a screen on which only the pointer moves costs a few blocks, and not a whole tile.
- **What makes a frame newer?** A larger timestamp than that caller's last frame had. The package
  has no clock, so a timestamp far in the future freezes its caller until they leave and join
  again, and timestamps that wrap, as RTP's do, have to be unwrapped first. A caller's camera
  and screen have to share a clock too, or the one that's behind is always stale.
- **Is someone who rejoins the same caller?** Here they start afresh, since their clock may have. So
  a frame that was delayed from before they left is shown, though a newer one has been. Keeping
  their last timestamp would stop that, but would freeze anyone whose clock did start again.
- **May the mute badge cover part of a shared screen?** Here it lies over the bottom left corner of
  any tile. With nine callers in 1280 by 720 it's 38 pixels across, and in a tile of 2 by 2 it's
  everything. If that counts as cropping, a muted screen could be shrunk to make room for it.
- **Does anyone shrink a frame more than 128 times?** Weights are in 256ths, which keeps sums in 16
  bits. At about 256 times, some rows and columns get no weight, so one-pixel stripes that are
  shrunk from 4096 to 8 come out black, and not gray. Finer weights would slow every frame.

## Rules that always hold
1. Nobody's color leaks into my tile: tiles begin and end on even pixels, lie inside the picture
   and never overlap.
2. Everyone's tile is the same size, and no other number of columns would make it larger.
3. When I share my screen, all of it is scaled into my tile, and nothing but my badge covers it.
4. While I stay, my picture never goes back in time, and if my frames are late, the last one stays.
5. A device that copies just the changed blocks has the whole picture, and is sent no block that it
   already has.
6. A tile is repainted when it has something new to show, and only then.
7. Nothing that a caller sends or does makes the package panic, which would end everyone's call.

## Other rules
- A camera is cropped around its middle to fill its tile. If that would cut off more than half of
  the frame, as for an upright phone, it's padded instead.
- Each frame says whether it's a camera's or a screen's, so a caller can switch at any time. Someone
  who shows both joins twice, with two ids.
- Frames that are smaller than their tile are enlarged.
- A tile's sides are those of the exact shape, each rounded down to an even number.
- If column counts tie, the fewest rows win, and then the fewest columns.
- The grid is centered, and so is a short last row.
- A caller who hasn't sent a frame has a blank tile. One who leaves and joins again goes to the end,
  unmuted, with no frame and no last timestamp.
- A border is inside its tile, and is thinned to at most a quarter of the tile's shorter side.
- The picture is full when another caller would make tiles smaller than 2 by 2 pixels.
- The first `compose` lists every block. Later ones compare with the picture before, so a device
  that has missed one needs the whole picture.
- Shrinking averages the pixels that are covered, and enlarging blends the nearest ones.
- Samples aren't converted, so all frames should use the same color space. The default colors, the
  badge and `Color.from_rgb` use BT.601 in video range.
