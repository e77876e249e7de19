// Scratch space that's on the stack, with room for pictures and frames up to 1920 pixels wide.
// For much wider ones it's on the heap.
//
// Buffers of many sizes that come and go on several threads would fragment the heap that the
// callers' frames are in.

const inline_size = 16_384

pub type Buffer<T: Plain> { zero: T, small: [T; inline_size], large: List<T> }

pub inline fn Buffer.new(zero: T) -> Buffer<T> {
  Buffer { zero, small: [zero; inline_size], large: [] }
}

// The items start as zeros, and keep their values for as long as the same size is asked for.
pub fn Buffer.items(edit self, size: Size) -> edit [T] {
  if size <= inline_size { return @small[..size] }
  @large.grow_to(size, @zero)
  @large[..size]
}

// What `items` would lend.
pub spec fn Buffer.view(self, size: Int) -> [T] {
  range_list(0, size)
    .map(at => if size <= inline_size { @small[at] } else { @large.get(at) else @zero })
}
