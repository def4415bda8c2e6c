import ./driving { moves_in }

test "any route is written as the tests write one, and reads back the same" (route: List<Move>) {
  expect moves_in(write(route)) == route
  expect read(write(route)) == route
}

test "one word that isn't a move spoils a route, wherever it is" {
  junk = each("F", "Fx", "fe", "Fee", "FeFe", "Xe", "16", "é", `["Fe"]`)
  expect read(each("{junk}", "{junk} Fe", "Fe {junk} Fe", "Fe {junk}")) is none
}
