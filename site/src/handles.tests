import ./rules/levels
import ./rules/moves
import ./rules/routes
import ./rules/driving { moves_in }
import ./rules/steering

// A drag drives until no move is wanted, so the page would hang if a carrier could go to and fro.
test "each move that a drag wants takes its carrier nearer to the pointer" {
  set_time_limit(120s)
  index = each(0..levels.all.size)
  puzzle = levels.all[index].puzzle()
  var position = puzzle.start
  for next in moves_in(routes.shortest[index]) {
    offered = steering.moves_on_offer(puzzle.village, position.rig)
    for move in offered {
      swing = moves.attempt(puzzle.village, position, move)
      if swing.refusal is not none { continue }
      (from, to) = (position.rig.carrier(move.end).at, swing.last().rig.carrier(move.end).at)
      for across in -20..=20 {
        for down in -20..=20 {
          point = from + Point { x: F64(across), y: F64(down) } * 0.11
          if move_toward(point, move.end, position.rig, offered) == move {
            expect (point - to).length() < (point - from).length()
          }
        }
      }
    }

    position = moves.attempt(puzzle.village, position, next).last()
  }
}
