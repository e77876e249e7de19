# Notes

## Open questions about the spec
None.

## Rules that always hold
1. Nobody's color leaks into my tile, however the spotlight moves: tiles begin and end on even
   pixels, lie inside the picture and never overlap.
2. In the plain grid, and within the strip, everyone's tile is the same size, and no other number of
   columns would make it larger.
3. No screen is cropped, and no camera loses more than half of its frame. Whenever my screen is
   shown, all of it is scaled into my tile, and nothing but my badge covers it.
4. Whenever I have a tile, it shows my mute and, unless I'm blanked, my newest frame, however late
   my next one is and however long I went without a tile. While I stay, my picture never goes back
   in time, even after I've been blanked.
5. A device that copies just the changed blocks has the whole picture, however the spotlight moves,
   and is sent no block that it already has.
6. A tile is repainted when it has something new to show, and only then. Whoever rejoins counts as
   new, and so does whoever gets a tile back after a picture without one. Going blank after showing
   a frame is something new, and so is a frame that's placed differently, even if its tile hasn't
   moved. A tile that was blank and still is has no new frame to show, whatever came in between.
7. Nothing that a caller sends or does makes the package panic, which would end everyone's call.
8. In the spotlight, my tile is never narrower or shorter than it would be in the plain grid. If
   half of my camera's frame can fill the largest area of the tile shape there, my video is at least
   that large.
9. While I'm blanked, no picture that's made shows anything of my video, wherever my tile moves.
   Once I'm blanked as of some time, and while I stay, none shows a frame of mine from that time or
   earlier.
10. Blanking me moves no tile, and changes nobody's mute and nobody else's frame.

## Other rules
README.md gives the rest.
- Each frame says whether it's a camera's or a screen's, so a caller can switch at any time, and
  either kind ends a blanking. Someone who shows both joins twice, with two ids.
- A tile's sides are those of the exact tile shape, each rounded down to an even number.
- If column counts tie, the fewest rows win, and then the fewest columns.
- A caller who has no frame has a tile of padding, with its border and any badge.
- Every tile crops, pads, and has its border and badge at its own size.
- A border is inside its tile, and is the same on all sides. It's as wide as the style says, unless
  that's more than a quarter of the tile's shorter side, and then it's thinned no further than it
  has to be.
- The badge is a square of 16 to 64 pixels in the bottom left corner, inside the border. In a small
  tile it shrinks to at most half the width and height of that space, but never below 2 pixels.
- Shrinking a frame averages the pixels that are covered. A frame that's smaller than its tile is
  enlarged, by blending the nearest ones.
- The strip is on the right if the picture's proportions are wider than the tile shape, and at the
  bottom if they're narrower. If they're the same, it's on the right, unless the picture is taller
  than it is wide. Its fifth of the width or the height is rounded down to an even number.
- When a camera in the spotlight fills the largest area of the tile shape, that area is centered and
  padded as a whole frame is. The camera is cropped to it even if the whole frame would have been
  wider, or covered more.
- A request for the spotlight that names several strangers is refused for the first, starting with
  the spotlight's caller and then going down the list.
- Ending the spotlight when there's none does nothing.
- A blanking's time may be any timestamp. The caller's frame is dropped even if it's newer.
- The repainted callers are listed in the order of `tiles()`.
