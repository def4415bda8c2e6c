// The player's records, journeys and draft, kept in the browser between visits.
import storage
import ./rules/journey { stars_for }
import ./rules/levels { Level }
import ./rules/notation
import ./rules/plan { Plan }
import ./rules/plan_text
import ./rules/records { Records }
import ./rules/steering { Move }

const records_key = "long-blade"

live saved = storage.slot(records_key, Records {}, from_text: Records.read)

pub fn best_in(level: Level) -> Int? { @saved.value.best_in(level) }

// A village that hasn't had its blade yet has no stars.
pub fn stars_in(level: Level) -> Int {
  best_in(level).map(best => stars_for(best, level.par)) else 0
}

pub fn last_visited() -> Int {
  levels.all.find_where(level => level.name == @saved.value.last_visited) else 0
}

pub fn note_visit(level: Level) { @saved.change(it => it.last_visited = copy level.name) }

pub fn note_delivery(level: Level, move_count: Int) {
  @saved.change(it => it.note_delivery(level, move_count))
}

// The first village after this one that's still waiting for its blade, going round to the start.
pub fn next_undelivered(after: Int) -> Int? {
  List
    .filled_by(levels.all.size, step => (after + 1 + step) % levels.all.size)
    .first_where(index => best_in(levels.all[index]) is none)
}

// Each journey has a key to itself, so neither damage to one nor a save from another tab can cost
// anything else. It's only read as its village opens, so another tab never moves this one's board.
fn journey_key(level: Level) -> Text { "long-blade-journey/{level.name}" }

// A route that can't be read counts as one with no moves.
pub fn kept_route(level: Level) -> List<Move> {
  text = Storage.get(:local, journey_key(level)) else return []
  notation.read(text) else []
}

// Returns false if the browser's storage is full or turned off.
pub fn keep_route(level: Level, route: [Move]) -> Bool {
  // It writes nowhere but under this village's key, and that's never where the scores are.
  claim before Storage.set(_, key, _) { key == journey_key(level) and key != records_key }

  Storage.set(
    :local,
    journey_key(level),
    if route.is_empty() { none } else { notation.write(route) },
  )
}

// Like a journey, the draft is only read as the page opens.
const draft_key = "long-blade-draft"

pub fn kept_draft() -> Plan {
  plan_text.read(Storage.get(:local, draft_key) else "") else Plan()
}

// Returns false if the browser's storage is full or turned off.
pub fn keep_draft(plan: Plan) -> Bool {
  claim before Storage.set(_, key, _) { key == draft_key }

  Storage.set(:local, draft_key, plan_text.write(plan))
}
