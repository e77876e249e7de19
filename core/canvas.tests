const gray = Color { luma: 100, blue: 128, red: 128 }

// Neither side is a whole number of blocks.
fn seen_canvas() -> Canvas {
  var canvas = Canvas(38, 18, gray)
  _ = canvas.take_changed_blocks()
  canvas
}

test "every block is new once" {
  var canvas = Canvas(20, 18, gray)
  expect canvas.take_changed_blocks() == [
    Rect { x: 0, y: 0, width: 16, height: 16 },
    Rect { x: 16, y: 0, width: 4, height: 16 },
    Rect { x: 0, y: 16, width: 16, height: 2 },
    Rect { x: 16, y: 16, width: 4, height: 2 },
  ]

  expect canvas.take_changed_blocks() == []
}

test "writing what's already there changes no block" {
  var canvas = seen_canvas()
  canvas.fill(Rect { x: 0, y: 0, width: 38, height: 18 }, gray)
  expect canvas.take_changed_blocks() == []
}

// One sample, which is set to 7.
data Dot { channel: Channel, x: Coordinate, y: Coordinate }

Dot is Brush {
  spec fn fits(self, width: Int) -> Bool { @x * @channel.step < width }

  spec fn sample(self, spot: Spot) -> u8? {
    if spot == Spot { channel: @channel, x: @x, y: @y } { 7 } else { none }
  }

  fn paint(self, edit pen: Pen, edit samples: [u8]) {
    if pen.channel == @channel {
      pen.write(edit samples, Rect { x: @x, y: @y, width: 1, height: 1 }, [7], 0)
    }
  }
}

test "any one sample changes just the block that it's in" {
  channel = each(Channel.all)
  var canvas = seen_canvas()
  for y in 0..18 by channel.step {
    for x in 0..38 by channel.step {
      canvas.draw(y, y + 1, :one, Dot { channel, x: x / channel.step, y: y / channel.step })
      blocks = canvas.take_changed_blocks()
      expect blocks.size == 1 and blocks[0].contains(Rect { x, y, width: 1, height: 1 })
      expect canvas.picture.color_at(x, y).sample(channel) == 7
    }
  }
}

test "a write lands in its own stripe and block, on one core or on several" {
  cores = each(Cores.one, Cores.several)
  var canvas = Canvas(300, 3 * stripe_height + 6, gray)
  _ = canvas.take_changed_blocks()
  area = Rect {
    x: 250,
    y: each(0, stripe_height + 2),
    width: each(2, 20, 50),
    height: 2 * stripe_height + 4,
  }

  color = Color { luma: 1, blue: 2, red: 3 }
  canvas.draw(area.y, area.bottom(), cores, Fill { area, color })

  var blocks = List<(Coordinate, Coordinate)>()
  for y in 0..canvas.picture.height() {
    for x in 0..canvas.picture.width() {
      is_inside = area.contains(Rect { x, y, width: 1, height: 1 })
      expect canvas.picture.color_at(x, y) == if is_inside { color } else { gray }
      if is_inside { blocks.push_unique((x.round_down(16), y.round_down(16))) }
    }
  }

  expect canvas.take_changed_blocks().map(block => (block.x, block.y)) == blocks
}

test "a fill covers its area and no more" {
  var canvas = seen_canvas()
  area = Rect { x: 14, y: 2, width: 4, height: 6 }
  color = Color { luma: 1, blue: 2, red: 3 }
  canvas.fill(area, color)
  expect canvas.take_changed_blocks().map(block => (block.x, block.y)) == [(0, 0), (16, 0)]
  for y in 0..18 {
    for x in 0..38 {
      is_inside = area.contains(Rect { x, y, width: 1, height: 1 })
      expect canvas.picture.color_at(x, y) == if is_inside { color } else { gray }
    }
  }
}
