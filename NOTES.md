# Notes

## Open questions about the spec
- **What shape is a tile?** The spec asks for the largest equal tiles, and gives no shape. With a
  free shape, five callers would get five thin strips. So tiles have a shape, which is 16:9 unless
  the settings give another, and "largest" means the most pixels at that shape.
- **Is a changed block one that was repainted, or one that differs?** Here it's one that differs, so
  a screen on which only the pointer moves costs a few blocks, and not a whole tile.
- **What makes a frame newer?** A larger timestamp than that caller's last frame had. The package
  has no clock, so a timestamp far in the future freezes its caller until they leave and join
  again, and timestamps that wrap, as RTP's do, have to be unwrapped first.

## Rules that always hold
1. Nobody's color leaks into my tile: tiles begin and end on even pixels, lie inside the picture
   and never overlap.
2. Everyone's tile is the same size, and no other number of columns would make it larger.
3. When I share my screen, all of it is shown.
4. My picture never goes back in time, and while my frames are late, the last one stays.
5. A device that copies just the changed blocks has the whole picture, and is sent no block that it
   already has.
6. A tile is repainted when it has something new to show, and only then.
