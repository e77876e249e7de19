import ./filter { Axis }
import ./geometry { Rect }
import ./picture { Channel, Color, Picture }
import ../tests/plain_scaler { plain_scale }
import ../tests/samples { noise }

fn Scaler.scale(
  edit self,
  plane: Plane,
  step: Int,
  area: Rect,
  width: Int,
  height: Int,
) -> List<List<u8>> {
  across = Shuffle(Filter(Axis { start: area.x, length: area.width, step, outputs: width }))
  down = Filter(Axis { start: area.y, length: area.height, step, outputs: height })
  stride = stride_for(width)
  var rows = List<List<u8>>(), band = List.filled(band_height * stride, u8(0))
  for top in 0..height by band_height {
    count = min(band_height, height - top)
    @scale_band(plane, across, down, top, count, 0, edit band, stride)
    for y in 0..count { rows.push(copy band[y * stride..][..width]) }
  }

  rows
}

fn scale_whole(picture: Picture, width: Int, height: Int) -> List<List<u8>> {
  var scaler = Scaler()
  whole = Rect { x: 0, y: 0, width: picture.width(), height: picture.height() }
  scaler.scale(picture.luma, 1, whole, width, height)
}

test "the same size is a copy" {
  picture = noise(each(1, 63, 64, 65, 130), each(1, 32, 33), 1)
  for y, row in scale_whole(picture, picture.width(), picture.height()) {
    expect row == picture.luma.row(y)
  }
}

test "every level survives a weight of 255 in place of 256" {
  levels = List.filled_by(256, level => u8(level))
  color = List.filled(128, u8(0))
  expect scale_whole(Picture(256, 1, levels, color, color), 256, 1) == [levels]
}

test "it agrees with the plain scaler for every count of rows that's blended" {
  picture = noise(each(63, 200), 3 * each(1..=18) + 1, 2)
  whole = Rect { x: 0, y: 0, width: picture.width(), height: picture.height() }
  width = each(1, 3, 17, 99)
  expect scale_whole(picture, width, 3) == plain_scale(picture.luma, 1, whole, width, 3)
}

test "it agrees with the plain scaler on a plane that's too wide for the stack" {
  picture = noise(2100, 11, 3)
  whole = Rect { x: 0, y: 0, width: 2100, height: 11 }
  expect scale_whole(picture, 40, 9) == plain_scale(picture.luma, 1, whole, 40, 9)
}

test "a flat color stays exactly the same" {
  luma = u8(each(0, 1, 200, 255))
  picture = Picture.filled(each(3, 700), each(2, 300), Color { luma, blue: 0, red: 0 })
  expect scale_whole(picture, each(1, 70), 35).all(row => row.all(sample => sample == luma))
}

test "fine stripes shrink to gray, and not to false bands" {
  luma = List.filled_by(120 * 120, i => u8(255 * ((i + i / 120) % 2)))
  picture = Picture(120, 120, luma, List.filled(3600, u8(0)), List.filled(3600, u8(0)))
  side = each(10, 17, 24, 40, 60)
  expect scale_whole(picture, side, side).all(row => row.all(sample => 112 <= sample <= 143))
}

test "enlarging makes a smooth ramp" {
  picture = Picture(2, 1, [0, 200], [0], [0])
  expect scale_whole(picture, 8, 1) == [[0, 0, 25, 75, 125, 175, 200, 200]]
}

type Width = Int where 1 <= it <= 150
type Height = Int where 1 <= it <= 70
type Margin = Int where 0 <= it <= 3
data Job { channel: Channel, margin: Margin, from: (Width, Height), to: (Width, Height) }

// One scaler does both jobs, so that anything left in it from the first would show.
test "it agrees with the plain scaler" (first: Job, second: Job, seed: u64) {
  var scaler = Scaler()
  for job in [first, second] {
    area = Rect { x: job.margin, y: job.margin / 2, width: job.from.0, height: job.from.1 }
    picture = noise(area.right() + job.margin % 2, area.bottom(), seed, padding: job.margin)
    plane = picture.plane(job.channel)
    expected = plain_scale(plane, job.channel.step, area, job.to.0, job.to.1)
    expect scaler.scale(plane, job.channel.step, area, job.to.0, job.to.1) == expected
  }
}
