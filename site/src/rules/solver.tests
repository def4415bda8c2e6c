import ./driving { moves_in }

fn verdict_on(map: Str) -> Verdict {
  puzzle = maps.read(map)
  solve(puzzle)
}

test "the shortest way round a bend drives the rear" {
  expect verdict_on("R++F\n...+\n...+\n...X") == :route(moves_in("Re Fs"))
}

test "there's no way past a house, or for a blade that's the wrong way round" {
  expect verdict_on("R++F+X.H") == :no_way
  expect verdict_on("F++R+++X") == :no_way
}

test "a position counts as new when only a prop has changed" {
  // The signpost has to be flicked three times, by rocking to and fro.
  map = """
    .......X.
    .......+.
    .......+.
    R++F+++<s
    """
  expect verdict_on(map.replace("<", ">")) == :route(moves_in("Fe Fe Fe Fw Fe Fw Fe Fe Re Fn"))
}

test "a search only gives up while there's a position that it hasn't looked at" {
  // The rig has three places here, and the hill road is the last of them or is out of reach.
  (open, shut) = (maps.read("R++F+X"), maps.read("R++F++.X"))
  expect solve(open, limit: 3) == :route(moves_in("Fe Fe"))
  expect solve(shut, limit: 3) == :no_way
  for puzzle in [open, shut] { expect solve(puzzle, limit: 2) == :gave_up }
}
