// The one draft that all tabs share.
import test_tabs { BrowserTab, wait }
import ./builder { build_mile, check, draft_in, open_draft, open_workshop, stroke, title, try_it }
import ./player { color_on, open_game, score, steer }
import ./rules/building { at, mile, painted }

with test_tabs

fn color_of(tab: BrowserTab, canvas: Str, column: Int, row: Int) -> Text {
  wait(200ms)
  color_on(tab, canvas, F64(column - 1), F64(row - 1))
}

test "a tab that was opened earlier edits the newest draft, and the other tab shows its edit" {
  set_time_limit(120s)
  (first, second) = (open_workshop(), open_game())
  build_mile(first)
  expect check(first) == "Par is 13."
  grass = color_of(first, ".sketch", 3, 3)

  second.click("Workshop")
  expect color_of(second, ".sketch", 10, 6) == "#fffdf4"  // A road marker.
  stroke(second, "Tree", [(3, 3)])
  tree = color_of(second, ".sketch", 3, 3)
  expect tree != grass and color_of(first, ".sketch", 3, 3) == tree
  expect first.is_disabled("Save") and first.is_disabled("Undo")

  for tab in [first, second] {
    tab.reload()
    tab.click("Workshop")
    expect draft_in(tab) == painted(mile(), at(3, 3), :tree) and check(tab) == "Par is 13."
  }
}

test "a trial goes on with its own map when another tab changes the draft" {
  set_time_limit(120s)
  (trying, building) = (open_draft(mile()), open_workshop())
  try_it(trying)
  steer(trying, "Fe Fe")
  grass = color_of(trying, ".scenery", 3, 3)
  stroke(building, "Tree", [(3, 3)])
  expect score(trying) == ["2", "13"] and color_of(trying, ".scenery", 3, 3) == grass
  steer(trying, "Fe")
  expect score(trying) == ["3", "13"]

  trying.click("Workshop")
  expect color_of(trying, ".sketch", 3, 3) == color_of(building, ".sketch", 3, 3)
  try_it(trying)
  expect title(trying) == "Your draft" and score(trying) == ["0", "13"]
  expect color_of(trying, ".scenery", 3, 3) != grass
}
