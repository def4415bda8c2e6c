import ./driving { drive }

fn at(column: Int, row: Int) -> Square { Square { column, row } }

fn props_after(map: Str, route: Str) -> List<Prop> {
  swing = drive(map, route)
  expect swing.refusal is none
  swing.last().props
}

test "the tip pushes a wagon along the lane, a square at a time" {
  expect props_after("R++F++W+X", "Fe") == [:wagon(at(7, 0))]
  expect props_after("R++F++W+X", "Fe Fe Fw") == [:wagon(at(8, 0))]
}

test "the root pushes too" { expect props_after(".W+R++FX", "Rw") == [:wagon(at(0, 0))] }

test "a wagon can't land on a wall, a pond, a house, a tree or another wagon, or off the map" {
  behind = each("#", "~", "H", "T", "w", "")
  swing = drive("R++FX.w{behind}", "Fe")
  expect swing.refusal?.reason == :jammed(:wagon)
  expect swing.refusal?.at.x == 5.64
}

test "on a corner, the tip sweeps a wagon sideways for as long as it catches up with it" {
  map = """
    R++F...
    ...+.w.
    ...X...
    .......
    """
  expect props_after(map, "Fs") == [:wagon(at(5, 3))]
}

test "the girder doesn't shove" {
  map = """
    R++F
    ..w+
    ...X
    """
  expect drive(map, "Fs").refusal?.reason == :hits(:girder, :wagon)
}

const gateway = """
  ......o.
  R++F++GX
  """

test "a gate swings a quarter turn away from the tip" {
  expect props_after(gateway, "Fe Fe Fe Fe") == [:gate(at(6, 0), :east)]
  expect props_after(".o......\nXG++F++R", "Fw") == [:gate(at(1, 0), :west)]
}

test "a gate needs room to land, and room to swing" {
  expect drive(gateway.replace("o.", "o#"), "Fe").refusal?.reason == :jammed(:gate)
  expect drive("......o..\nR++F++GWX", "Fe").refusal?.reason == :jammed(:gate)
}

test "a gate that's pushed end on doesn't swing" {
  expect drive("........\nR++FX.go\n........", "Fe").refusal?.reason == :jammed(:gate)
}

test "a signpost turns clockwise once each time that an end arrives over it" {
  map = "+R++F+Xs\n......^."
  expect props_after(map, "Fe") == [:signpost(at(7, 0), at(6, 1), :east)]
  expect props_after(map, "Fe Fe") == [:signpost(at(7, 0), at(6, 1), :east)]
  expect props_after(map, "Fe Fw Fe") == [:signpost(at(7, 0), at(6, 1), :south)]
}
