// The player's records, kept in the browser between visits.
import storage
import ./rules/journey { stars_for }
import ./rules/levels { Level }
import ./rules/records { Records }

live saved = storage.slot("long-blade", Records {}, from_text: Records.read)

pub fn best_in(level: Level) -> Int? { @saved.value.best_in(level) }

// A village that hasn't had its blade yet has no stars.
pub fn stars_in(level: Level) -> Int {
  best_in(level).map(best => stars_for(best, level.par)) else 0
}

pub fn last_visited() -> Int {
  levels.all.find_where(level => level.name == @saved.value.last_visited) else 0
}

pub fn note_visit(level: Level) { @saved.change(it => it.last_visited = copy level.name) }

pub fn note_delivery(level: Level, move_count: Int) {
  @saved.change(it => it.note_delivery(level, move_count))
}

// The first village after this one that's still waiting for its blade, going round to the start.
pub fn next_undelivered(after: Int) -> Int? {
  List
    .filled_by(levels.all.size, step => (after + 1 + step) % levels.all.size)
    .first_where(index => best_in(levels.all[index]) is none)
}
