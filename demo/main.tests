test "while Bo's network stalls, Bo's tile is left alone" {
  var call = Gallery(width, height)
  play(edit call, Person.bo.joins)
  expect call.compose().repainted == [Int(Person.bo)]
  play(edit call, 30)
  expect call.compose().repainted == []
  play(edit call, 45)
  expect call.compose().repainted == [Int(Person.bo)]
}

test "Eli has the spotlight once the screen is shared" {
  var call = Gallery(width, height)
  play(edit call, Person.eli.joins)
  expect call.spotlight() is none
  play(edit call, sharing_starts)
  expect call.spotlight() == Int(Person.eli) and call.frame_of(Int(Person.eli))?.content == :screen
}

test "Cy is blank while the camera is off, and comes back after" {
  var call = Gallery(width, height)
  play(edit call, Person.cy.joins)
  expect call.frame_of(Int(Person.cy)) is not none
  for tick in [camera_goes_off, camera_comes_on - 1] {
    play(edit call, tick)
    expect call.frame_of(Int(Person.cy)) is none
  }

  play(edit call, camera_comes_on)
  expect call.frame_of(Int(Person.cy))?.timestamp == camera_comes_on
}
