// Villages that are waiting for their check, and what else goes on meanwhile.
import test_tabs { wait }
import ./builder {
  check, everything_kept, link_to, load_afresh, notice, open_draft, open_saved, own_names, reload,
  settle, title, try_it,
}
import ./player { choose, open_game, report, score, steer }
import ./rules/building { at, mile, painted }

with test_tabs

fn gift() -> Text { link_to("Gift", painted(mile(), at(1, 1), :tree)) }

test "a link that passes takes over from a trial that was begun during its check" {
  tab = open_draft(mile())
  expect check(tab) == "Par is 13."
  tab.visit(gift())
  expect title(tab) == "Gift" and report(tab) == "Checking…"
  tab.click("Workshop")
  tab.click("Try it")
  tab.press("right")
  expect title(tab) == "Your draft" and score(tab) == ["1", "13"]

  wait(1s)
  expect title(tab) == "Gift" and score(tab) == ["0", "13", "–"] and own_names(tab) == ["Gift"]
  tab.click("Workshop")
  try_it(tab)
  expect title(tab) == "Your draft" and score(tab) == ["1", "13"]
}

test "a link that can't be read leaves a trial on the board, and changes nothing that's kept" {
  tab = open_draft(mile())
  try_it(tab)
  steer(tab, "Fe Fe")
  before = everything_kept(tab)
  tab.visit("/#junk")
  wait(1s)
  expect notice(tab).starts_with("That link is no good. It can't be read.")
  expect title(tab) == "Your draft" and score(tab) == ["2", "13"] and everything_kept(tab) == before
}

test "a link and a saved village wait at once, and Cancel calls off the link first" {
  tab = open_saved(mile(), "Mine")
  steer(tab, "Fe")
  load_afresh(tab, gift())
  expect title(tab) == "Gift" and report(tab) == "Checking…"
  tab.click("Cancel")
  expect title(tab) == "Mine" and report(tab) == "Checking…"
  wait(1s)
  expect title(tab) == "Mine" and score(tab) == ["1", "13", "–"] and own_names(tab) == ["Mine"]
}

test "a saved village that's chosen becomes the current one, but a reload's leaves a later choice" {
  set_time_limit(120s)
  (is_chosen, current) = each((true, "Mine"), (false, "Backwater"))
  tab = open_saved(mile(), "Mine")
  other = open_game()
  settle(other)
  tab.reload()
  choose(other, "Backwater")
  if is_chosen { choose(tab, "Mine") }
  expect title(tab) == "Mine" and report(tab) == "Checking…"
  settle(tab)
  expect title(tab) == "Mine"
  reload(tab)
  expect title(tab) == current
}

test "a saved village that's deleted during its check never opens" {
  tab = open_saved(mile(), "Mine")
  tab.reload()
  tab.click("Villages")
  tab.click("Delete Mine")
  expect title(tab) == "Mine" and report(tab) == "Checking…"
  tab.click("Delete")
  tab.click("Close")
  wait(1s)
  expect title(tab) == "Little Budging" and own_names(tab) == []
}
