import ./clearance
import ./moves
import ./shoves
import ./solver
import ./tour { first_fault }

test "par is the fewest moves that reach the hill road" {
  set_time_limit(120s)
  level = all[each(0..all.size)]
  puzzle = level.puzzle()
  :route(route) = solver.solve(puzzle) else panic("there's no way through")
  expect route.size == level.par
}

test "a tour, which doesn't use the solver, first reaches the hill road at par" {
  set_time_limit(120s)
  level = all[each(0..all.size)]
  puzzle = level.puzzle()
  route = first_fault(
    puzzle,
    (_, swing) => swing.refusal is not none or not moves.has_arrived(puzzle.village, swing.last()),
  )
  expect route.words().list().size == level.par
}

// Scores are saved by name.
expect Set.of(all.map(level => level.name)).size == all.size

// The proofs say that each move keeps these things true, so they have to be true to begin with.
test "every village starts with the rig clear, and each prop on squares of its own" {
  Puzzle { village, start } = take all[each(0..all.size)].puzzle()
  expect (village.width(), village.height()) == (columns, rows)
  expect clearance.check_clear(village, start.rig) succeeds
  expect shoves.shove_all(village, start.props, start.rig, start.rig) == start.props

  var squares_taken = 0
  for square in village.squares_of(:grass) + village.squares_of(:lane) {
    if start.props.any(prop => prop.is_on(square)) { squares_taken += 1 }
  }

  expect squares_taken == start.props.size + start.props.count(prop => prop is :gate(_, _))
}
