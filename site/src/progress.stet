// The player's records and journeys, kept in the browser between visits.
import storage
import ./rules/journey { stars_for }
import ./rules/levels
import ./rules/notation
import ./rules/records { Course, Records }
import ./rules/steering { Move }

const records_key = "long-blade"

live saved = storage.slot(records_key, Records {}, from_text: Records.read)

pub fn best_in(course: Course) -> Int? { @saved.value.best_in(course) }

// A village that hasn't had its blade yet has no stars.
pub fn stars_in(course: Course) -> Int {
  best_in(course).map(best => stars_for(best, course.par)) else 0
}

pub fn was_last_visited(course: Course) -> Bool { course.key == @saved.value.last_visited }

pub fn note_visit(course: Course) { @saved.change(it => it.last_visited = copy course.key) }

pub fn note_delivery(course: Course, move_count: Int) {
  @saved.change(it => it.note_delivery(course, move_count))
}

// Drops the best and the journey of a village that's been deleted.
pub fn forget(course: Course) {
  _ = keep_route(course, [])
  @saved.change(it => it.forget(course))
}

// The first village after this one that's still waiting for its blade, going round to the start.
pub fn next_undelivered(after: Int) -> Int? {
  List
    .filled_by(levels.all.size, step => (after + 1 + step) % levels.all.size)
    .first_where(index => best_in(levels.all[index].course()) is none)
}

// Each journey has a key to itself, so neither damage to one nor a save from another tab can cost
// anything else. It's only read as its village opens, so another tab never moves this one's board.
fn journey_key(course: Course) -> Text { "long-blade-journey/{course.key}" }

// A route that can't be read counts as one with no moves.
pub fn kept_route(course: Course) -> List<Move> {
  text = Storage.get(:local, journey_key(course)) else return []
  notation.read(text) else []
}

// Returns false if the browser's storage is full or turned off.
pub fn keep_route(course: Course, route: [Move]) -> Bool {
  // It writes nowhere but under this village's key, and that's never where the scores are.
  claim before Storage.set(_, key, _) { key == journey_key(course) and key != records_key }

  Storage.set(
    :local,
    journey_key(course),
    if route.is_empty() { none } else { notation.write(route) },
  )
}
