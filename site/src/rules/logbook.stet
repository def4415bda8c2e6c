// A journey, with the steps that can be undone and redone. A step is a whole Journey, which other
// files can't take apart, so a position never comes back without its route.
import extra/undo { History }
import ./journey { Journey }
import ./maps { Position }
import ./moves { Swing }
import ./steering { Move }
import ./village { Village }

pub type Logbook { pub readonly journey: Journey, history: History<Journey> }
  claim @history.max_steps > 0

pub fn Logbook.new(start: Position) -> Logbook {
  claim identical(result.journey.position, start) and result.journey.move_count() == 0
  claim not result.can_undo() and not result.can_redo()

  Logbook { journey: Journey(start), history: History<Journey>.new() }
}

// Where a route leads, unless one of its moves is refused or reaches the hill road.
pub spec fn end_of(village: Village, start: Position, route: [Move]) -> Position? {
  move = route.last() else return start
  after_move(village, try end_of(village, start, route[..route.size - 1]), move)
}

// This isn't a spec function, because one of those can only call `attempt` by way of an optional.
fn after_move(village: Village, before: Position, move: Move) -> Position? {
  swing = moves.attempt(village, before, move)
  if swing.refusal is not none or moves.has_arrived(village, swing.last()) { return none }
  swing.last()
}

// Brings back a journey by driving its route again, so that each move can be undone. A route that
// can't be driven, or that's finished, is passed over whole.
pub fn Logbook.resume(village: Village, start: Position, route: [Move]) -> Logbook {
  claim if end_of(village, start, route) is some(end) {
    identical(result.journey.position, end) and result.journey.route() == route
  } else {
    identical(result, Logbook(start))
  }

  var book = Logbook(start)
  for index, move in route {
    invariant book.journey.route() == route[..index]
    invariant end_of(village, start, route[..index]) is some(end)
      and identical(book.journey.position, end)

    swing = book.drive(village, move)
    if swing.refusal is not none or moves.has_arrived(village, swing.last()) {
      proof nothing_mends_a_route(village, start, route, index + 1)
      return Logbook(start)
    }
  }

  book
}

proof fn nothing_mends_a_route(village: Village, start: Position, route: [Move], count: Int) {
  require 0 <= count <= route.size and end_of(village, start, route[..count]) is none
  claim end_of(village, start, route) is none

  if count < route.size {
    nothing_mends_a_route(village, start, route[..route.size - 1], count)
  }
}

pub fn Logbook.can_undo(self) -> Bool { @history.can_undo() }
pub fn Logbook.can_redo(self) -> Bool { @history.can_redo() }

pub fn Logbook.drive(edit self, village: Village, move: Move) -> Swing {
  // A refused move leaves nothing to undo, and whatever could be redone still can.
  claim if result.refusal is not none { identical(self, old self) }
  claim if result.refusal is none {
    identical(@journey.position, result.last())
      and @journey.route() == old @journey.route() + [move]
  }

  before = @journey
  swing = @journey.drive(village, move)
  if swing.refusal is none { @history.record(before) }
  swing
}

// Starting over is a step like any other, so a slip of the finger can be undone.
pub fn Logbook.restart(edit self, start: Position) {
  claim identical(@journey.position, start) and @journey.move_count() == 0

  @history.record(@journey)
  @journey = Journey(start)
}

// These two return false if there's no step to take.
pub fn Logbook.undo(edit self) -> Bool {
  claim result or identical(@journey, old @journey)

  @history.undo(edit @journey)
}

pub fn Logbook.redo(edit self) -> Bool {
  claim result or identical(@journey, old @journey)

  @history.redo(edit @journey)
}

// Undo brings back exactly the position and the count from before a move, or before a restart if
// `move` is none. Redo then brings back those from after it. Nothing has to call this.
pub fn undo_and_redo_are_exact(
  take book: Logbook,
  village: Village,
  start: Position,
  move: Move?,
) -> ProofOnly<Bool> {
  claim result

  spec before = book.journey
  if move is some(wanted) {
    if book.drive(village, wanted).refusal is not none { return proof_only(true) }
  } else {
    book.restart(start)
  }

  spec after = book.journey
  _ = book.undo()
  spec undone = book.journey
  _ = book.redo()
  proof_only(identical(undone, before) and identical(book.journey, after))
}
