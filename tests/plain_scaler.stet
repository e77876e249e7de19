// A slow and obvious scaler, which shares no code with the real one.

import ../core/geometry { Rect }
import ../core/picture { Plane }

// The samples that an output covers, each with its share in 256ths.
fn shares(start: Int, length: Int, step: Int, outputs: Int, output: Int) -> List<(Int, Int)> {
  // Each pixel is cut into slivers, and those near enough to the output's center are counted.
  slivers = 2 * outputs
  center = (2 * output + 1) * length
  reach = max(length, step * outputs)
  var counts = Map<Int, Int>()
  for sliver in max(0, center - reach)..min(length * slivers, center + reach) {
    counts.increment((start + sliver / slivers) / step)
  }

  all = F64(counts.values().sum())
  var found = List<(Int, Int)>(), so_far = 0
  for sample, count in counts {
    before = (256.0 * F64(so_far) / all).round()
    so_far += count
    after = (256.0 * F64(so_far) / all).round()
    found.push((sample, (after - before).to_int() else panic("a share is at most 256")))
  }

  found
}

// Scales the samples under a rectangle of pixels, and returns the rows.
pub fn plain_scale(plane: Plane, step: Int, area: Rect, width: Int, height: Int) -> List<List<u8>> {
  across = List.filled_by(width, x => shares(area.x, area.width, step, width, x))
  List.filled_by(height, y => {
    down = shares(area.y, area.height, step, height, y)
    across.map(columns => {
      var total = 0
      for (column, column_share) in columns {
        mean = (down.sum(((row, share)) => share * plane.row(row)[column]) + 128) / 256
        total += column_share * mean
      }

      u8((total + 128) / 256)
    })
  })
}
