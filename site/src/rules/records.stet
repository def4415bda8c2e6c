// What the player has achieved. This is saved in the browser.
import json { Json }

// What the records need to know of a village. No two villages have the same key.
pub data Course { key: Text, par: Int }

// Villages are known by key, so that reordering them doesn't mix up anyone's scores.
pub data Records { fewest_moves: Map<Text, Int> = Map(), last_visited: Text = "" }
pub Records is Json

pub fn Records.read(text: Str) -> Records? { json.try_decode<Records>(text) else salvage(text) }

// Saved text can say anything, so this reads each part by itself, and leaves out any that it can't.
// It's none only if the text isn't a JSON object at all.
fn salvage(text: Str) -> Records? {
  options = json.Options { allow_duplicates: true, keep_deeper_raw: true }
  saved = json.parse_with(text, options) catch _ { return none }
  _ = try saved.root().as_object()

  var records = Records { last_visited: saved.at("last_visited").as_text() else "" }
  for score in saved.at("fewest_moves").as_object() else json.no_members {
    records.fewest_moves[score.name] = json.try_decode<Int>(score.value.json()) else continue
  }

  records
}

// A score under par can't have been driven, and could never be beaten, so it counts as none.
pub fn Records.best_in(self, course: Course) -> Int? {
  claim if result is some(best) { best >= course.par and @fewest_moves.get(course.key) == best }
  claim if @fewest_moves.get(course.key) is some(saved) and saved >= course.par { result == saved }

  saved = try @fewest_moves.get(course.key)
  if saved >= course.par { saved } else { none }
}

pub fn Records.note_delivery(edit self, course: Course, move_count: Int) {
  claim @fewest_moves.get(course.key) == min(move_count, (old self).best_in(course) else move_count)

  // Whatever was saved, a delivery leaves a best score to show, and one that's at least as good.
  claim if move_count >= course.par { @best_in(course) is some(best) and best <= move_count }

  // The saved count never rises from one that's shown, and no other village gains or loses one.
  claim if (old self).best_in(course) is some(best) {
    @fewest_moves.get(course.key) is some(now) and now <= best
  }

  claim every key: Text {
    key == course.key or @fewest_moves.get(key) == (old @fewest_moves).get(key)
  }

  @fewest_moves[course.key] = min(move_count, @best_in(course) else move_count)
}

pub fn Records.forget(edit self, course: Course) {
  claim @best_in(course) is none
  claim every key: Text {
    key == course.key or @fewest_moves.get(key) == (old @fewest_moves).get(key)
  }

  @fewest_moves.swap_remove(course.key)
}

const hamlet = Course { key: "Hamlet", par: 12 }

test "only a better delivery replaces a score" {
  var records = Records {}
  for move_count in [20, 15, 18] { records.note_delivery(hamlet, move_count) }
  expect records.fewest_moves.get("Hamlet") == 15
}

test "a saved score that's under par counts as none, and any delivery replaces it" {
  var records = Records {}
  records.fewest_moves["Hamlet"] = each(Int.min_value(), -4, 0, 11)
  expect records.best_in(hamlet) is none
  records.note_delivery(hamlet, 40)
  expect records.best_in(hamlet) == 40
}

test "salvaging what the game has saved loses nothing" (records: Records) {
  expect salvage(json.encode(records)) == records
}

expect Records.read(each("", "[[", "[]", "13", `{"fewest_moves":{"Hamlet":13}`)) is none
expect Records.read(`{"fewest_moves":{"Hamlet":16.0,"Thorp":16.5}}`)?.best_in(hamlet) == 16
