import ./driving { drive, places }
import ./geometry { Point }

test "the tip stops at a house, and the refusal says where" {
  swing = drive("R++FX.H", "Fe")
  expect swing.refusal == Refusal { reason: :hits(:tip, :house), at: Point { x: 5.5 } }
  expect 5.3 < swing.last().rig.tip().x < 5.36
}

test "the tip passes over a wall, but not over a tree" {
  expect drive("R++FX##", "Fe").refusal is none
  expect drive("R++FX#T", "Fe").refusal?.reason == :hits(:tip, :tree)
}

test "a house that's clear of both ends of a swing still stops it on the way" {
  // The tip goes from (4.49, 3.33) to (3, 5), and clips the house in between.
  map = """
    R++F..
    ...+..
    ...+..
    ...+..
    ...X..
    ....H.
    """
  expect places(drive(map.replace("H", "."), "Fs Fs Fs")) == "3,3 3,0"
  expect drive(map, "Fs Fs").refusal is none
  refusal = drive(map, "Fs Fs Fs").refusal else panic("the swing went through the house")
  expect refusal.reason == :hits(:tip, :house)

  // The tip follows an ellipse, which crosses y = 4.38 at x = 3.96.
  expect refusal.at.y == 4.5 and refusal.at.x.is_near(3.96, 0.05)
}

test "the root swings out on a corner, over a wall or into a house" {
  map = """
    ...H.
    .R++F
    ....+
    ....+
    ....X
    """
  expect drive(map.replace("H", "#"), "Fs Fs Fs").refusal is none
  expect drive(map, "Fs Fs Fs").refusal?.reason == :hits(:root, :house)
}

test "the girder cuts a corner, over a pond but not over a wall" {
  map = """
    R++F
    ..#+
    ...X
    """
  expect drive(map.replace("#", "~"), "Fs Fs").refusal is none
  expect drive(map, "Fs").refusal?.reason == :hits(:girder, :wall)
}
