// Trying the draft, and coming back to it.
import test_tabs { BrowserTab, css, open_blank_tab, wait }
import ./builder {
  begin, build_mile, check, delete_own, draft_in, everything_kept, link_to, open_draft, open_saved,
  open_workshop, own_names, reload, settle, store_fifty_villages, stroke, title, try_it,
}
import ./player {
  choose, color_on, first_route, open_game, report, rig_place, score, steer, store_twelve_bests,
}
import ./rules/building { at, copy_of, mile, painted }

with test_tabs

test "a trial has undo, redo and hints, and carries on after a visit to the workshop" {
  tab = open_workshop()
  build_mile(tab)
  try_it(tab)
  expect title(tab) == "Your draft" and score(tab) == ["0", "13"]
  expect tab.texts(css(".score dt")) == ["Moves", "Par"] and not tab.is_visible("Share")
  steer(tab, "Fe Fe Fe")
  tab.click("Undo")
  expect score(tab)[0] == "2"
  tab.click("Redo")
  expect score(tab)[0] == "3"
  tab.click("Hint")
  wait(1s)
  expect report(tab) == "Drive the front carrier east. The hill road is 10 moves away."

  tab.click("Workshop")
  tab.click("Try it")
  expect score(tab) == ["3", "13"]
  expect rig_place(tab).starts_with("The front carrier is at column 8, row 6,")
  tab.press("r")
  expect score(tab)[0] == "0"
  for _ in 0..2 { tab.press("z") }
  expect score(tab)[0] == "2"
}

test "the village from before a trial waits with its moves, and is the one that a reload opens" {
  tab = open_game()
  choose(tab, "Backwater")
  steer(tab, "Fe")
  before = (score(tab), rig_place(tab))
  tab.click("Workshop")
  build_mile(tab)
  try_it(tab)
  steer(tab, "Fe Fe")
  tab.click("Workshop")
  tab.click("Back to play")
  expect title(tab) == "Backwater" and (score(tab), rig_place(tab)) == before

  tab.click("Workshop")
  try_it(tab)
  expect score(tab) == ["2", "13"]
  reload(tab)
  expect title(tab) == "Backwater" and score(tab)[0] == "1" and draft_in(tab) == mile()
  tab.click("Workshop")
  try_it(tab)
  expect score(tab) == ["0", "13"]
}

test "after a trial, the draft, its undo steps and the tool are as they were left" {
  set_time_limit(120s)
  tab = open_workshop()
  begin(tab, "Haywain End")
  stroke(tab, "Tree", [(5, 5)])
  try_it(tab)
  expect score(tab) == ["0", "28"]
  steer(tab, "Fe Fe")
  tab.click("Workshop")
  expect draft_in(tab) == painted(copy_of(1), at(5, 5), :tree)
  expect tab.attribute("Tree", "aria-pressed") == "true"
  tab.click("Undo")
  expect draft_in(tab) == copy_of(1)

  // The old moves would fit this map too, but they weren't driven in it.
  try_it(tab)
  expect score(tab) == ["0", "16"] and tab.is_disabled("Undo")
}

test "an edit that's undone leaves the trial to carry on" {
  tab = open_draft(mile())
  try_it(tab)
  steer(tab, "Fe Fe")
  tab.click("Workshop")
  stroke(tab, "Tree", [(1, 1)])
  tab.click("Undo")
  try_it(tab)
  expect score(tab) == ["2", "13"]
}

test "a draft that fails stays in the workshop, and a later Check opens no trial" {
  tab = open_workshop()
  try_it(tab)
  expect report(tab) == "The rig and the hill road are missing."
  build_mile(tab)
  stroke(tab, "Wagon", [(10, 6)])
  try_it(tab)
  expect report(tab) == "There's no way through to the hill road."
  tab.click("Undo")
  expect check(tab) == "Par is 13." and title(tab) == "The workshop"
}

test "Try it and Check share one check, whichever is pressed first" {
  (first, second) = each(("Check", "Try it"), ("Try it", "Check"))
  tab = open_draft(mile())
  tab.click(first)
  expect report(tab) == "Checking…"
  tab.click(second)
  wait(1s)
  expect title(tab) == "Your draft"
}

type Interruption = an_edit | back_to_play | another_village

test "an edit, or leaving the workshop, calls off a trial that's waiting for its check" {
  tab = open_draft(mile())
  tab.click("Try it")
  expect report(tab) == "Checking…"
  match each(Interruption.all) {
    :an_edit => stroke(tab, "Tree", [(1, 1)])
    :back_to_play => tab.click("Back to play")
    :another_village => choose(tab, "Backwater")
  }

  if title(tab) != "The workshop" { tab.click("Workshop") }
  always(() => title(tab) == "The workshop", () => wait(2s))
  expect check(tab) == "Par is 13." and title(tab) == "The workshop"
}

test "choosing a village leaves a trial, even if it's the one that was waiting" {
  (village, shown) = each(("Little Budging", "1 13 –"), ("Haywain End", "0 16 –"))
  tab = open_game()
  steer(tab, "Fe")
  tab.click("Workshop")
  build_mile(tab)
  try_it(tab)
  steer(tab, "Fe Fe")
  wait(300ms)
  expect color_on(tab, ".scenery", 17.0, 6.0) == "#fffdf4"
  choose(tab, village)
  wait(300ms)
  expect title(tab) == village and score(tab).join(" ") == shown
  expect color_on(tab, ".scenery", 17.0, 6.0) != "#fffdf4"

  tab.click("Workshop")
  try_it(tab)
  expect score(tab) == ["2", "13"]
}

test "a trial's card gives the moves and the stars, and nothing is listed or delivered" {
  tab = open_workshop()
  build_mile(tab)
  try_it(tab)
  steer(tab, "Fe ".repeat(13))
  wait(1s)
  expect tab.texts(css(".verdict")) == ["13 moves. It can't be done in fewer."]
  expect tab.name_of(css(".arrival .stars")) == "3 of 3 stars"
  expect tab.texts(css(".arrival button")) == ["Drive it again", "Back to the workshop"]
  tab.click("Drive it again")
  expect title(tab) == "Your draft" and score(tab) == ["0", "13"] and own_names(tab) == []
  expect tab.name_of(css(".wind-farm")) == "0 of 12 blades delivered"
}

test "a draft that's been tried can be saved straight away, and has no moves and no best" {
  tab = open_draft(mile())

  // Its par isn't the draft's.
  choose(tab, "Haywain End")
  tab.click("Workshop")
  try_it(tab)
  steer(tab, "Fe Fw {"Fe ".repeat(13)}")
  wait(1s)
  expect tab.texts(css(".verdict")) == ["15 moves. It can be done in 13."]
  expect tab.name_of(css(".arrival .stars")) == "2 of 3 stars"
  tab.click("Back to the workshop")
  if each(false, true) {
    try_it(tab)
    expect score(tab) == ["0", "13"] and tab.is_disabled("Undo")
    steer(tab, "Fe")
    tab.click("Workshop")
  }

  tab.type("Name", "Mile")
  tab.click("Save")
  expect title(tab) == "Mile" and score(tab) == ["0", "13", "–"]
}

test "a trial's card doesn't take the credit for the twelve" {
  tab = open_draft(mile())
  store_twelve_bests(tab)
  try_it(tab)
  steer(tab, "Fe ".repeat(13))
  wait(1s)
  expect tab.name_of(css(".arrival .wind-farm")) == "12 of 12 blades delivered"
  expect tab.texts(css(".arrival h2")) == ["Up the hill it goes!"]
}

test "a village's card comes just once, and a trial's doesn't follow you out of it" {
  was_seen = each(true, false)
  tab = open_draft(mile())
  tab.click("Back to play")
  steer(tab, first_route)
  if was_seen {
    wait(1s)
    tab.press("escape")
  }

  tab.click("Workshop")
  try_it(tab)
  always(() => tab.count(css("dialog")) == 0, () => wait(2s))
  steer(tab, "Fe ".repeat(13))
  tab.click("Workshop")
  tab.click("Back to play")
  wait(2s)
  expect title(tab) == "Little Budging" and score(tab) == ["13", "13", "13"]
  expect tab.count(css("dialog")) == (if was_seen { 0 } else { 1 })
  expect tab.is_visible("Next village") == not was_seen
}

test "a trial of the open village's own map shares nothing with it, and saves nothing" {
  set_time_limit(120s)
  tab = open_saved(mile(), "Mile")
  steer(tab, "Fe Fw {"Fe ".repeat(13)}")
  for key in ["z", "z"] { tab.press(key) }
  before = everything_kept(tab)
  always(
    () => everything_kept(tab) == before,
    () => {
      tab.click("Workshop")
      try_it(tab)
      expect score(tab) == ["0", "13"] and not tab.is_visible("Share")
      steer(tab, "Fe ".repeat(13))
      for key in ["z", "y", "r", "right", "h"] { tab.press(key) }
      tab.click("Workshop")
      tab.click("Back to play")
    },
  )

  expect title(tab) == "Mile" and score(tab) == ["13", "13", "15"]
  tab.click("Redo")
  expect score(tab)[0] == "14"
}

// The village is "Mine", with one move made, and the draft is the mile.
fn open_with_village() -> BrowserTab {
  tab = open_saved(painted(mile(), at(1, 1), :tree), "Mine")
  steer(tab, "Fe")
  tab.click("Workshop")
  stroke(tab, "Grass", [(1, 1)])
  tab
}

test "a village that's still being checked doesn't hold up a trial, or take its place" {
  tab = open_with_village()
  choose(tab, "Backwater")
  tab.reload()
  tab.click("Workshop")
  expect check(tab) == "Par is 13."
  choose(tab, "Mine")
  expect title(tab) == "Mine" and report(tab) == "Checking…"

  tab.click("Workshop")
  tab.click("Try it")
  for _ in 0..3 { tab.press("right") }
  always(() => title(tab) == "Your draft" and score(tab) == ["3", "13"], () => wait(2s))
  tab.click("Workshop")
  tab.click("Back to play")
  expect title(tab) == "Mine" and score(tab) == ["1", "13", "–"]
}

test "deleting the village that's waiting leaves the trial alone" {
  tab = open_with_village()
  try_it(tab)
  steer(tab, "Fe Fe")
  delete_own(tab, "Mine")
  expect title(tab) == "Your draft" and score(tab) == ["2", "13"]
  tab.click("Workshop")
  tab.click("Back to play")
  expect title(tab) == "Little Budging" and score(tab) == ["0", "13", "–"]
}

test "a link leaves a trial, and opens its village without the trial's moves" {
  tab = open_draft(mile())
  try_it(tab)
  steer(tab, "Fe Fe")
  tab.visit(link_to("Gift", mile()))
  expect title(tab) == "Gift" and report(tab) == "Checking…"
  settle(tab)
  expect title(tab) == "Gift" and score(tab) == ["0", "13", "–"]
}

test "a trial leaves alone what another tab is doing, even in the village that's waiting" {
  (trying, playing) = (open_draft(mile()), open_game())
  try_it(trying)
  for _ in 0..3 {
    steer(playing, "Fe")
    steer(trying, "Fe Fe")
  }

  trying.click("Workshop")
  try_it(trying)
  expect score(trying) == ["6", "13"]
  playing.click("Workshop")
  stroke(playing, "Tree", [(1, 1)])
  before = everything_kept(playing)
  trying.click("Workshop")
  try_it(trying)
  expect score(trying) == ["0", "13"]
  trying.click("Workshop")
  trying.click("Back to play")
  expect score(trying)[0] == "0" and everything_kept(playing) == before
  reload(trying)
  expect score(trying)[0] == "3"
}

test "a name that's been typed outlasts a trial, and Enter there still saves" {
  tab = open_draft(mile())
  tab.type("Name", "Mile")
  try_it(tab)
  tab.click("Workshop")
  expect tab.value("Name") == "Mile"
  tab.press_in("Name", "enter")
  expect title(tab) == "Mile"
  tab.click("Workshop")
  expect tab.value("Name") == ""
}

test "a trial can be begun, previewed, driven and left by the keyboard" {
  tab = open_draft(mile())
  tab.focus("New draft")
  tab.press("tab")
  expect tab.is_focused("Try it")
  tab.press(each("enter", "space"))
  settle(tab)
  wait(300ms)
  expect color_on(tab, ".action", 7.6, 6.0) == ""
  tab.press("shift+right")
  wait(300ms)
  expect color_on(tab, ".action", 7.6, 6.0) != "" and score(tab) == ["0", "13"]

  for _ in 0..13 { tab.press("right") }
  wait(1s)
  expect tab.is_focused("Back to the workshop")
  tab.press("enter")
  tab.press("6")
  expect tab.attribute("Tree", "aria-pressed") == "true"
}

test "an undo key that's held on leaving a trial doesn't go on to undo the draft" {
  tab = open_workshop()
  build_mile(tab)
  stroke(tab, "Tree", [(1, 1)])
  tab.press("z")
  try_it(tab)
  steer(tab, "Fe Fe")
  tab.key_down("z")
  tab.click("Workshop")
  tab.key_repeat("z")
  expect draft_in(tab) == mile()
}

test "with fifty villages saved, a tap tries the draft on a phone, where the workshop fits" {
  set_time_limit(120s)
  tab = open_blank_tab()
  tab.add_touch_screen()
  tab.resize(390, 844)
  tab.visit("/")
  tab.set_frame_rate(10)
  store_fifty_villages(tab)
  tab.tap("Workshop")
  build_mile(tab)
  expect not tab.overflows_horizontally(css("html"))
  for control in ["Try it", "Check", "Name", "Save"] {
    box = tab.bounding_box(control)
    expect box.x >= 0.0 and box.width >= 44.0 and box.x + box.width <= 390.0
  }

  tab.tap("Try it")
  settle(tab)
  expect title(tab) == "Your draft" and score(tab) == ["0", "13"]
  expect own_names(tab) == List.filled_by(50, place => "Pond {place}")
}

test "a trial's card waits until How to play is closed" {
  tab = open_draft(mile())
  try_it(tab)
  steer(tab, "Fe ".repeat(13))
  tab.click("How to play")
  wait(3s)
  expect tab.count(css("dialog")) == 1 and tab.name_of(css("dialog")) == "How to play"
  tab.click("Close")
  expect tab.texts(css(".arrival button")) == ["Drive it again", "Back to the workshop"]
}
