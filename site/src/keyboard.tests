// Keys that are held, in the game and the workshop and on the way between them.
import test_tabs { BrowserTab, wait }
import ./builder { draft_in, link_to, open_draft, stroke, title }
import ./player { open_game, report, score }
import ./rules/building { at, mile, painted }

with test_tabs

fn open_with_three_trees() -> BrowserTab {
  tab = open_draft(mile())
  for column in 1..=3 { stroke(tab, "Tree", [(column, 1)]) }
  tab
}

test "a key that's held in the workshop repeats only what it began as, and doesn't drive" {
  tab = open_with_three_trees()
  tab.key_down("z")
  for _ in 0..2 { tab.key_repeat("z") }
  tab.key_up("z")
  expect draft_in(tab) == mile()

  for key in ["ctrl", "shift", "z"] { tab.key_down(key) }
  tab.key_up("shift")
  tab.key_repeat("z")
  expect draft_in(tab) == painted(mile(), at(1, 1), :tree)

  for key in ["z", "ctrl"] { tab.key_up(key) }
  tab.key_down("right")
  tab.click("Back to play")
  tab.key_repeat("right")
  expect title(tab) == "Little Budging" and score(tab)[0] == "0"
  tab.key_up("right")
  tab.press("right")
  expect score(tab)[0] == "1"
}

// README.md lists this under Limits.
test "a held key wakes again after going out of the workshop and back" {
  tab = open_with_three_trees()
  tab.key_down("z")
  tab.click("Back to play")
  tab.key_repeat("z")
  tab.click("Workshop")
  tab.key_repeat("z")
  expect draft_in(tab) == painted(mile(), at(1, 1), :tree)
}

test "a key that goes down during a check only repeats if it's the last that the game heard" {
  (last, moves) = each(("right", "1"), ("left", "0"))
  tab = open_game()
  tab.press(last)
  tab.visit(link_to("Gift", mile()))
  expect report(tab) == "Checking…"
  tab.key_down("right")
  wait(1s)
  tab.key_repeat("right")
  expect title(tab) == "Gift" and score(tab)[0] == moves
}
