import ./driving
import ./levels
import ./routes { shortest }

type Step = east | west | undo | redo | restart | resume

test "after any moves, undos, redos, restarts and resumptions, the journey is one route's" (
  steps: List<Step>,
) {
  map = "R++F++W+X"
  puzzle = maps.read(map)
  var book = Logbook(puzzle.start), routes: List<Text> = [""], now = 0
  for step in steps {
    var next: Text? = none
    match step {
      :east | :west => {
        word = if step == :east { "Fe" } else { "Fw" }
        swing = book.drive(puzzle.village, driving.moves_in(word)[0])
        if swing.refusal is none { next = "{routes[now]} {word}" }
      }
      :restart => {
        book.restart(puzzle.start)
        next = ""
      }
      :undo => if book.undo() { now -= 1 }
      :redo => if book.redo() { now += 1 }
      :resume => {
        book = Logbook.resume(puzzle.village, puzzle.start, book.journey.route())

        // All that's left to undo is each move of this route.
        words = routes[now].words().list().map(word => copy word)
        routes = List.filled_by(words.size + 1, count => words[..count].join(" "))
        now = words.size
      }
    }

    if next is some(route) {
      now += 1
      routes.truncate(now)
      routes.push(route)
    }

    expect book.journey.position == driving.drive(map, routes[now]).last()
    expect book.journey.move_count() == driving.moves_in(routes[now]).size
    expect book.journey.route() == driving.moves_in(routes[now])
    expect book.can_undo() == (now > 0) and book.can_redo() == (now < routes.size - 1)
  }
}

fn resumed(index: Int, route: Str) -> Logbook {
  puzzle = levels.all[index].puzzle()
  Logbook.resume(puzzle.village, puzzle.start, driving.moves_in(route))
}

test "in every village, a journey comes back one move short of the hill road, and undoes to the start" {
  index = each(0..levels.all.size)
  words = shortest[index].words().list()
  var book = resumed(index, words[..words.size - 1].join(" "))
  expect not book.can_redo()
  for count in reverse 0..words.size {
    driven = driving.drive(levels.all[index].map, words[..count].join(" "))
    expect book.journey.position == driven.last() and book.journey.move_count() == count
    expect book.undo() == (count > 0)
  }
}

test "a route that's refused or reaches the hill road is passed over whole, whatever comes after" {
  route = each("Fn", "Fe Fe Fe Fe", "Fe Fe Fe Fe Fs", shortest[0], "{shortest[0]} Fn")
  book = resumed(0, route)
  expect book.journey == Journey(levels.all[0].puzzle().start)
  expect not book.can_undo() and not book.can_redo()
}

test "a long journey comes back whole, with its last thousand moves to undo" {
  route = "Fe Fw ".repeat(600) + "Re Rw ".repeat(500)
  var book = resumed(0, route)
  expect book.journey.route() == driving.moves_in(route) and book.journey.move_count() == 2200
  while book.undo() {}
  expect book.journey.route() == driving.moves_in("Fe Fw ".repeat(600))
}
