fn area(width: Int, height: Int) -> Rect { area_in(Rect { x: 2, y: 2, width, height }) }

test area {
  1276, 716 => Rect { x: 18, y: 638, width: 64, height: 64 }
  316, 176  => Rect { x: 8, y: 144, width: 28, height: 28 }
  60, 32    => Rect { x: 6, y: 14, width: 16, height: 16 }
  20, 8     => Rect { x: 2, y: 6, width: 4, height: 4 }
  2, 2      => Rect { x: 2, y: 2, width: 2, height: 2 }
}

fn over(behind: u8, channel: Channel, x: Int, y: Int) -> u8 {
  var row = List.filled(64 / channel.step, behind)
  Badge(64).blend_row(channel, y / channel.step, edit row)
  row[x / channel.step]
}

test "it's a white icon on a red disc, and its corners are clear" {
  channel = each(Channel.all)
  behind = u8(each(0, 255))
  expect over(behind, channel, 32, 32) == icon_color.sample(channel)
  expect over(behind, channel, 32, 18) == icon_color.sample(channel)
  expect over(behind, channel, 6, 32) == disc_color.sample(channel)
  expect over(behind, channel, 0, 0) == behind and over(behind, channel, 63, 63) == behind
}

test "its edge is smoothed" { expect 0 < over(0, :luma, 26, 0) < disc_color.luma }

fn sketch_of(color: Color?) -> Str {
  if color == icon_color { "#" } else if color == disc_color { "." } else { " " }
}

test "it shows a microphone that's struck through" {
  sketch = List.filled_by(16, y => {
    List
      .filled_by(32, x => sketch_of(color_at(F64(2 * x - 31) / 32.0, F64(2 * y - 15) / 16.0)))
      .join("")
  })

  expect sketch == [
    "          ............          ",
    "       ..................       ",
    "    ........................    ",
    "   ...........####...........   ",
    "  ......##...######...........  ",
    " .........##..#####............ ",
    "............##..###.............",
    "..............##..#.............",
    ".........##..#..##...##.........",
    ".........###..##..##..#.........",
    " ..........###......##......... ",
    "  ............####....##......  ",
    "   ............##............   ",
    "    ........................    ",
    "       ..................       ",
    "          ............          ",
  ]
}
