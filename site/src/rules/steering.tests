import ./driving { drive, places }

const corner = """
  +R++F
  ....+
  ....+
  ....+
  ....X
  """

test "on a straight lane, both carriers go one marker" {
  expect places(drive(corner, "Fw")) == "3,0 0,0"
  expect places(drive(corner, "Rw Re")) == "4,0 1,0"
}

test "round a corner, the rear rolls to wherever keeps the distance" {
  // The rear is the square root of 8 from the corner, then the root of 5, and then on it.
  expect places(drive(corner, "Fs")) == "4,1 1.17,0"
  expect places(drive(corner, "Fs Fs")) == "4,2 1.76,0"
  expect places(drive(corner, "Fs Fs Fs")) == "4,3 4,0"
  expect places(drive(corner, "Fs Fs Fs Fs")) == "4,4 4,1"
}

test "driving the rear pushes the front round a bend, and past two markers" {
  expect places(drive(corner, "Re")) == "4,2.24 2,0"
}

test "a carrier that's between markers goes to the next one, either way" {
  expect places(drive(corner, "Fs Re")) == "4,2.24 2,0"
  expect places(drive(corner, "Fs Rw")) == "4,0 1,0"
  expect drive(corner, "Fs Rs").refusal?.reason == :no_lane(:rear)
}

test "neither carrier leaves the lanes" {
  expect drive(corner, "Fe").refusal?.reason == :no_lane(:front)
  expect drive(corner, "Fw Fw").refusal?.reason == :cannot_follow(:rear)
}

test "a follower goes straight over a crossroads, and stops at a fork" {
  expect places(drive("...+.\nR++FX\n...+.", "Re")) == "4,1 1,1"
  expect drive("...+\nR++F\n...X", "Re").refusal?.reason == :fork(:front)
}

test "on two lanes side by side, the rig travels crabwise" {
  map = """
    R++F+++
    ...+...
    ...+++X
    """
  expect places(drive(map, "Fs Fs Fe Fe Fe")) == "6,2 3.76,0"
}

test "a signpost binds the driver, and turns the follower" {
  map = """
    ......s.
    R++F+v++
    .....+..
    .....+..
    .....X..
    """
  expect drive(map, "Fe Fe Fe").refusal?.reason == :against_sign(:front)
  expect drive(map, "Fe Fe Rw").refusal?.reason == :against_sign(:front)
  expect places(drive(map, "Fe Fe Re")) == "5,3.24 3,1"
}
