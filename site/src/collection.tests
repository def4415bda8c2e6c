import test_tabs { BrowserTab, css, wait }
import ./builder {
  begin, build_mile, check, choose_own, delete_own, draft_in, everything_kept, notice, open_draft,
  open_saved, open_workshop, own_names, reload, save_as, settle, store_fifty_villages, stroke,
  title, village_keys,
}
import ./player { choose, color_on, first_route, open_game, report, score, steer }
import ./rules/building { copy_of, mile }

with test_tabs

test "a saved village opens, outlasts a reload with its journey, and earns no turbine" {
  tab = open_workshop()
  build_mile(tab)
  save_as(tab, " Wards Hazard ")
  steer(tab, "Fe ".repeat(5))
  reload(tab)
  expect title(tab) == "Wards Hazard" and score(tab) == ["5", "13", "–"]
  tab.press("h")
  wait(1s)
  expect report(tab) == "Drive the front carrier east. The hill road is 8 moves away."

  steer(tab, "Fe ".repeat(8))
  wait(1s)
  expect tab.name_of(css(".arrival .stars")) == "3 of 3 stars" and score(tab) == ["13", "13", "13"]
  expect tab.name_of(css(".arrival .wind-farm")) == "0 of 12 blades delivered"
  tab.click("Next village")
  expect title(tab) == "Little Budging"

  reload(tab)
  tab.click("Villages")
  expect tab.name_of(css(".yours .stars")) == "3 of 3 stars"
}

test "one more tree makes Haywain End a 28-move puzzle, and the draft is still there afterward" {
  set_time_limit(120s)
  tab = open_workshop()
  begin(tab, "Haywain End")
  expect check(tab) == "Par is 16."
  stroke(tab, "Tree", [(5, 5)])
  tab.type("Name", "Harder")
  tab.press("enter")
  expect not report(tab).contains("16") and tab.is_disabled("Save") and village_keys(tab) == []
  expect check(tab) == "Par is 28."
  tab.click("Save")
  steer(tab, "Fe Fe Fe Fe Fe Rn Fw Rn Fn Fs Fe Fe Fe Rw Fw Fw Fn Fn Fn Fn Rn Fe Fe Fe Fe Re Fn Fn")
  wait(1s)
  expect tab.name_of(css(".arrival .stars")) == "3 of 3 stars"

  tab.press("escape")
  tab.click("Workshop")
  stroke(tab, "Grass", [(5, 5)])
  stroke(tab, "Pond", [(6, 5)])
  expect draft_in(tab)?.props.size == 1
  tab.click("Undo")
  expect draft_in(tab) == copy_of(1)
  stroke(tab, "Remove", [(6, 5)])
  expect check(tab) == "Par is 14."
}

test "names may repeat, the list is oldest first, and the same map opens under its old name" {
  tab = open_saved(mile(), "Zed")
  steer(tab, "Fe")
  for (column, name) in [(1, "Ash"), (2, "Zed"), (3, "Mid")] {
    tab.click("Workshop")
    stroke(tab, "Tree", [(column, 1)])
    save_as(tab, name)
    expect title(tab) == name and score(tab)[0] == "0"
  }

  tab.click("Workshop")
  tab.click("New draft")
  tab.click(css(".atlas li:nth-child(14) b"))
  save_as(tab, "Again")
  expect title(tab) == "Zed" and score(tab)[0] == "1"
  reload(tab)
  expect own_names(tab) == ["Zed", "Ash", "Zed", "Mid"]
}

test "a save is refused with the reason, for a bad name, full storage or a fifty-first village" {
  set_time_limit(120s)
  tab = open_draft(mile())
  for name in ["  ", "a".repeat(31)] {
    save_as(tab, name)
    expect report(tab) == "Give it a name of 1 to 30 characters."
  }

  tab.set_storage_full(true)
  save_as(tab, "Mile")
  expect report(tab) == "This browser couldn't save the village. Its storage is full or turned off."
  expect own_names(tab) == []
  tab.set_storage_full(false)

  store_fifty_villages(tab, is_heard: false)
  tab.click("Save")
  expect report(tab) == "You already have 50 villages. Delete one to make room."
  tab.store(:local, "long-blade-village/7", none)
  tab.click("Save")
  expect title(tab) == "Mile" and own_names(tab).size == 50
}

fn tamper(tab: BrowserTab, key: Str, part: Str, damage: Str) {
  tab.store(:local, key, (tab.stored(:local, key) else "").replace(part, damage))
}

test "two tabs keep each other's villages, and damage to one costs nothing else" {
  set_time_limit(120s)
  (first, second) = (open_draft(mile()), open_workshop())
  save_as(first, "First")
  key = village_keys(first)[0]
  stroke(second, "Tree", [(1, 1)])
  save_as(second, "Second")
  expect own_names(first) == ["First", "Second"]
  choose(first, "Little Budging")
  steer(first, first_route)
  choose(first, "Backwater")
  steer(first, "Fe")
  choose_own(first, 1)
  reload(second)
  expect own_names(second) == ["First", "Second"]

  tamper(first, key, "lll", each("?", "l\"l"))
  reload(first)
  expect title(first) == "Little Budging" and score(first) == ["0", "13", "13"]
  expect own_names(first) == ["Second"]
  choose_own(first, 1)
  expect title(first) == "Second" and score(first) == ["0", "13", "–"]
  choose(first, "Backwater")
  expect score(first)[0] == "1"
}

test "saved text can't set a par, or pass a best or a journey on to another map" {
  tab = open_saved(mile(), "Mile")
  steer(tab, "Fe ".repeat(13))
  tab.press("z")
  key = village_keys(tab)[0]
  tamper(tab, key, `"par":13`, each(`"par":2`, `"par":99`))
  reload(tab)
  expect score(tab) == ["12", "13", "13"]

  tamper(tab, key, "Rbfe", "Rcfe")
  reload(tab)
  choose_own(tab, 1)
  expect title(tab) == "Mile" and score(tab) == ["0", "12", "–"]
}

test "a saved village that now fails the check says why, and can't be driven" {
  (wagon, reason) = each(("-Wjf", "There's no way through"), ("-Wgf", "At its start, the tip"))
  tab = open_saved(mile(), "Mile")
  choose(tab, "Backwater")
  tamper(tab, village_keys(tab)[0], "-R", "{wagon}-R")
  choose_own(tab, 1)
  expect notice(tab).starts_with("Mile can't be opened. {reason}") and title(tab) == "Backwater"
}

test "nothing can be driven while a village is checked, and the wait can be called off" {
  tab = open_saved(mile(), "Mile")
  tab.reload()
  expect title(tab) == "Mile" and report(tab) == "Checking…"
  tab.press("right")
  if each(true, false) { tab.click("Cancel") } else { choose(tab, "Little Budging") }
  wait(1s)
  expect title(tab) == "Little Budging" and score(tab)[0] == "0"
  reload(tab)
  expect title(tab) == "Little Budging"

  choose_own(tab, 1)
  wait(300ms)
  expect score(tab)[0] == "0" and color_on(tab, ".scenery", 13.0, 6.0) == "#fffdf4"
}

test "a village shares nothing with its namesake, and deleting it takes its best and its journey" {
  set_time_limit(120s)
  tab = open_game()
  steer(tab, first_route)
  tab.press("r")
  steer(tab, "Fe Fe")
  tab.click("Workshop")
  build_mile(tab)
  save_as(tab, "Little Budging")
  expect score(tab) == ["0", "13", "–"]
  steer(tab, "Fe Fw {"Fe ".repeat(13)}")
  tab.press("z")
  expect score(tab) == ["14", "13", "15"]

  tab.click("Villages")
  tab.click(css(".atlas ol:first-of-type b", text: "Little Budging"))
  expect score(tab) == ["2", "13", "13"]
  choose_own(tab, 1)
  delete_own(tab, "Little Budging")
  expect tab.is_visible("Village 1 of 12") and score(tab) == ["2", "13", "13"]
  expect not everything_kept(tab).contains("yours/") and village_keys(tab) == []

  tab.click("Workshop")
  save_as(tab, "Little Budging")
  expect tab.is_visible("One of your villages") and score(tab) == ["0", "13", "–"]
}

test "deleting asks first, and leaves another village open" {
  tab = open_saved(mile(), "Mile")
  choose(tab, "Backwater")
  tab.click("Villages")
  tab.click("Delete Mile")
  expect tab.is_visible("Delete Mile?")
  tab.click("Cancel")
  tab.click("Close")
  expect own_names(tab) == ["Mile"]

  delete_own(tab, "Mile")
  reload(tab)
  expect own_names(tab) == [] and title(tab) == "Backwater"
}

test "a tab that drives on in a deleted village keeps nothing, even for the same map saved again" {
  first = open_saved(mile(), "Mile")
  second = open_game()
  settle(second)
  delete_own(second, "Mile")
  steer(first, "Fe")
  expect report(first) == "This village has been deleted, so nothing is kept."

  second.click("Workshop")
  save_as(second, "Mile")
  before = everything_kept(second)
  steer(first, "Fe ".repeat(12))
  expect score(first) == ["13", "13", "–"] and everything_kept(second) == before
  reload(second)
  expect title(second) == "Mile" and score(second) == ["0", "13", "–"]
}
