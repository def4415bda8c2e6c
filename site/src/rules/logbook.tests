import ./driving

type Step = east | west | undo | redo | restart

test "after any moves, undos, redos and restarts, the position and the count are one route's" (
  steps: List<Step>,
) {
  map = "R++F++W+X"
  puzzle = maps.read(map)
  var book = Logbook(puzzle.start), routes: List<Text> = [""], now = 0
  for step in steps {
    var next: Text? = none
    match step {
      :east | :west => {
        word = if step == :east { "Fe" } else { "Fw" }
        swing = book.drive(puzzle.village, driving.moves_in(word)[0])
        if swing.refusal is none { next = "{routes[now]} {word}" }
      }
      :restart => {
        book.restart(puzzle.start)
        next = ""
      }
      :undo => if book.undo() { now -= 1 }
      :redo => if book.redo() { now += 1 }
    }

    if next is some(route) {
      now += 1
      routes.truncate(now)
      routes.push(route)
    }

    expect book.journey.position == driving.drive(map, routes[now]).last()
    expect book.journey.move_count == driving.moves_in(routes[now]).size
    expect book.can_undo() == (now > 0) and book.can_redo() == (now < routes.size - 1)
  }
}
