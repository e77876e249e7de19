# Reviews

## 2027-01-09, at c0c2349 (after blanking)
**No bug found.**

### What was tried
- 2,000 random calls of seven pictures each, against a new reference written from NOTES.md. They
  mix joins, leaves, mutes, blanks, spotlights and stale frames, with sides of up to 65,536, strides
  of up to 2^56, and ids and timestamps at Int's ends. Answers, tiles, repaints, changed blocks,
  borders and padding all matched. Scaled noise was within 2.4 levels of an exact mean when shrunk
  up to 16 times, and within 6.3 up to 128 times. Builds on one core, on four, without AVX-512 and
  with every guard gave the same bytes.
- The largest inputs: a frame and a picture of 65,536 by 65,536 (7 s and 3 s), and 129,600 callers,
  all listed for the strip (0.2 s, however their ids are spaced). 1,000 callers joining and leaving
  with a picture after each took 2 s, and 3,000 changes of frame size took under 1 s.
- Malformed frames, a picture fed back into its own call, a copied Gallery, and building or editing
  a Picture from outside, which doesn't compile. Also slow/importer.sh, and four of the demo's
  pictures by eye.

### For the owner to decide
README.md or NOTES.md names each of these gaps. Each was seen, and could hurt a user. Worst first:
1. **A frame that's on its way undoes a blanking.** Submit timestamp 100, blank, and submit 101,
   which was shot before the camera went off. It's kept, and is still shown 100 pictures later. That
   is the frozen face that the ticket set out to remove, and ordinary network delay causes it unless
   the service drops such frames. For a caller who is blanked before their first frame arrives, any
   timestamp does it. Should `blank` take the time of turning off?
2. **Video doesn't come back on another clock.** Submit a screen at 900,000, blank, and submit a
   camera at 200. It's stale, so the tile stays blank, though the ticket says that video comes back
   "whether from a camera or a screen". One timestamp far in the future does the same until its
   caller rejoins, and blanking doesn't clear it. Should a service be able to restart a clock?
3. **Rejoining forgets a blanking.** Submit a screen at 900,000, blank, leave, join under the same
   id, and submit a delayed frame at 899,999. The screen that they stopped sharing is shown.
4. **`picture()` still shows a caller after `blank`,** until the next `compose`. A service that
   sends it to a new device in between shows them.
5. **The mute badge hides part of a shared screen.** In 1280x720, it covers 1% of a 16:9 screen
   among 4 or 49 callers, and 6% among 225.

### Noticed, and harmless
- Blanked frames' memory is reused, but the process doesn't shrink. With 40 frames of 3840x2160, it
  held about 490 MB before and after blanking, and 534 MB after three more such rounds.
- A blank caller who leaves and rejoins in the same place between two pictures is listed as
  repainted, though no block changes. NOTES.md's rule 6 could be read as ruling that out.
- Thin lines are lost beyond 128 times, as NOTES.md says. Of 400 black columns in a 4K screen, none
  was lost among 2,500 callers, and 134 were among 10,000, where a tile is 12 pixels wide.

## 2027-01-09, at 2829896 (where the review above didn't look)
**No bug found.**

### What was tried
All but the demo and the benchmarks ran in a program that adds the package, as a user's would.
- Other builds. 300 random calls of six pictures each gave the same bytes, blocks and repaints in
  the plain, `--dev`, `--min` and released builds, in Wasm and in JavaScript. `stet release` passes
  for the package and for that program. ARM, Mac and Windows weren't tried, for want of runtimes.
- Known answers, with 17 sizes of frame in 9 of tile. A disc stays round within 2%, and its color
  stays within 0.04 pixels of its brightness. No screen loses its outermost row or column. A frame
  that fits exactly is unchanged after 1,000 trips through a call.
- The tile formula, which is only tested. 30,800 grids, of 1 to 400 callers in 11 common pictures
  and 7 shapes, all had the largest tiles, as worked out in exact fractions.
- A long call, of 650,000 pictures (six hours at 30 a second) and 13,145 ids, with a new size for
  every frame. A device that copied just the changed blocks always had the right brightness plane.
  Memory peaked at 14 MB, as it did after 10,000 pictures.
- Timing, changing one thing at a time: widths on each side of the stack's limit, slivers of 65,536
  by 1, extreme tile shapes, a spotlight that comes and goes, and 1,024 callers whose sizes all keep
  changing. There was no cliff, and no `compose` took over 0.1 s.
- 400 tasks sending out of order to one shared call, while another composed. The tile that was
  watched never went back in time. Also forwarding one caller's frame to another, reaching private
  state from outside, which doesn't compile, and the demo with bad paths and a link.

### For the owner to decide
The five above are still open. These follow from README.md or NOTES.md, and were seen. Worst first:
1. **A device that misses one update can keep a blanked face.** Among four callers, blanking one
   lists their 920 blocks once, and the next 100 updates list none of them. A moving tile would mend
   itself, but a blank one doesn't. NOTES.md says that such a device needs the whole picture, but
   README.md's "What a service has to do" doesn't. Should it?
2. **The spotlight can make a face smaller.** Its tile never shrinks, but a camera that was cropped
   may be padded there. In 1280x720 with square tiles and two callers, an upright 720x1280 camera is
   636 pixels wide in the grid, and 402 in the spotlight. With the default shape, a lone square
   camera in 2340x1080 goes from 1916 to 1076. Should rule 8 cover the video as well as its tile?
3. **Timestamps that wrap freeze a caller.** After 4,294,966,000, a frame at 1,704 is stale. RTP's
   video clock starts at random and wraps every 13 hours, so a service that passes it straight in
   would freeze about one caller in 13 in an hour's call.
4. **Planes with spare rows are refused.** A 1920x1080 frame in planes of 1,088 rows, as H.264 codes
   it, fails with `BadPlane`, so the service has to cut them first. The message is clear.

### Noticed, and harmless
- A line one pixel wide in a 4K screen vanished at a contrast of 10 levels among 49 callers, and of
  4 among 25. At 40 it showed in both.
- On one core of a Xeon, `compose` took about two to three and a half times README.md's times, which
  are an EPYC's. The peaks of memory were as it says.
