// What the player has achieved. This is saved in the browser.
import json { Json }

// Villages are known by name, so that reordering them doesn't mix up anyone's scores.
pub data Records { fewest_moves: Map<Text, Int> = Map(), last_visited: Text = "" }
pub Records is Json

pub fn Records.note_delivery(edit self, village: Str, move_count: Int) {
  claim @fewest_moves.get(village)
    == min(move_count, (old @fewest_moves).get(village) else move_count)

  // Playing again never costs the player a score, here or in any other village.
  claim every name, best in old @fewest_moves {
    @fewest_moves.get(name) is some(now) and now <= best and (name == village or now == best)
  }

  @fewest_moves[village] = min(move_count, @fewest_moves.get(village) else move_count)
}

test "only a better delivery replaces a score" {
  var records = Records {}
  for move_count in [20, 15, 18] { records.note_delivery("Backwater", move_count) }
  expect records.fewest_moves.get("Backwater") == 15
}
