# Reviews

## 2027-01-09, at c0c2349 (after blanking)
**No bug found.**

### What was tried
- 2,000 random calls of seven pictures each, against a new reference written from NOTES.md. They
  mix joins, leaves, mutes, blanks, spotlights and stale frames, with sides of up to 65,536, strides
  of up to 2^56, and ids and timestamps at Int's ends. Answers, tiles, repaints, changed blocks,
  borders and padding all matched. Scaled noise was within 2.4 levels of an exact mean when shrunk
  up to 16 times, and within 6.3 up to 128 times. Builds on one core, on four, without AVX-512 and
  with every guard gave the same bytes.
- The largest inputs: a frame and a picture of 65,536 by 65,536 (7 s and 3 s), and 129,600 callers,
  all listed for the strip (0.2 s, however their ids are spaced). 1,000 callers joining and leaving
  with a picture after each took 2 s, and 3,000 changes of frame size took under 1 s.
- Malformed frames, a picture fed back into its own call, a copied Gallery, and building or editing
  a Picture from outside, which doesn't compile. Also slow/importer.sh, and four of the demo's
  pictures by eye.

### For the owner to decide
README.md or NOTES.md names each of these gaps. Each was seen, and could hurt a user. Worst first:
1. **A frame that's on its way undoes a blanking.** Submit timestamp 100, blank, and submit 101,
   which was shot before the camera went off. It's kept, and is still shown 100 pictures later. That
   is the frozen face that the ticket set out to remove, and ordinary network delay causes it unless
   the service drops such frames. For a caller who is blanked before their first frame arrives, any
   timestamp does it. Should `blank` take the time of turning off?
2. **Video doesn't come back on another clock.** Submit a screen at 900,000, blank, and submit a
   camera at 200. It's stale, so the tile stays blank, though the ticket says that video comes back
   "whether from a camera or a screen". One timestamp far in the future does the same until its
   caller rejoins, and blanking doesn't clear it. Should a service be able to restart a clock?
3. **Rejoining forgets a blanking.** Submit a screen at 900,000, blank, leave, join under the same
   id, and submit a delayed frame at 899,999. The screen that they stopped sharing is shown.
4. **`picture()` still shows a caller after `blank`,** until the next `compose`. A service that
   sends it to a new device in between shows them.
5. **The mute badge hides part of a shared screen.** In 1280x720, it covers 1% of a 16:9 screen
   among 4 or 49 callers, and 6% among 225.

### Noticed, and harmless
- Blanked frames' memory is reused, but the process doesn't shrink. With 40 frames of 3840x2160, it
  held about 490 MB before and after blanking, and 534 MB after three more such rounds.
- A blank caller who leaves and rejoins in the same place between two pictures is listed as
  repainted, though no block changes. NOTES.md's rule 6 could be read as ruling that out.
- Thin lines are lost beyond 128 times, as NOTES.md says. Of 400 black columns in a 4K screen, none
  was lost among 2,500 callers, and 134 were among 10,000, where a tile is 12 pixels wide.
