import test_tabs { css, wait }
import ./builder {
  begin, build_mile, check, draft_in, open_draft, open_saved, open_workshop, save_as,
  store_fifty_villages, store_village, stroke, title,
}
import ./player { color_on, report }
import ./rules/building { at, bare_lane, copy_of, mile, open_field, painted, plus, rig_at, wagon }
import ./rules/plan { Plan }

with test_tabs

const unchecked = "Check finds the par, and then you can save."
const no_way = "There's no way through to the hill road."

test "Check says what's missing, and then gives the par" {
  tab = open_workshop()
  expect check(tab) == "The rig and the hill road are missing."
  stroke(tab, "Lane", [(1, 6), (18, 6)])
  stroke(tab, "Hill road", [(18, 6)])
  expect check(tab) == "The rig is missing."
  tab.click("Undo")
  stroke(tab, "Rig", [(2, 6), (5, 6)])
  expect check(tab) == "The hill road is missing."
  stroke(tab, "Hill road", [(18, 6)])
  expect check(tab) == "Par is 13."
}

test "a touch at the start is shown until the next edit" {
  tab = open_draft(mile())
  stroke(tab, "Wagon", [(7, 6)])
  expect check(tab) == "At its start, the tip touches a wagon." and tab.is_disabled("Save")
  wait(200ms)
  expect color_on(tab, ".sketch", 6.64, 6.0) == "#e0231b"
  tab.click("Undo")
  wait(200ms)
  expect report(tab) == unchecked and color_on(tab, ".sketch", 6.64, 6.0) != "#e0231b"
}

test "a wagon, a gate or a signpost may shut the mile, or leave it open" {
  tab = open_draft(mile())
  stroke(tab, "Wagon", [(10, 6)])
  expect check(tab) == no_way and tab.is_disabled("Save")
  tab.click("Undo")

  stroke(tab, "Gate", [(10, 5), (10, 6)])
  expect check(tab) == "Par is 13." and tab.is_enabled("Save")
  stroke(tab, "Tree", [(11, 5)])
  expect check(tab) == no_way and tab.is_disabled("Save")
  for _ in 0..2 { tab.click("Undo") }

  stroke(tab, "Signpost", [(10, 5), (10, 6)])
  expect check(tab) == "Par is 13." and tab.is_enabled("Save")
  for _ in 0..3 { stroke(tab, "Turn", [(10, 5)]) }
  expect check(tab) == no_way and tab.is_disabled("Save")
}

test "an edit stops a check and no answer follows, but a refused piece isn't an edit" {
  tab = open_draft(mile())
  tab.click("Check")
  expect report(tab) == "Checking…"
  if each(true, false) {
    stroke(tab, "Tree", [(1, 1)])
    expect draft_in(tab) == painted(mile(), at(1, 1), :tree)
    always(() => report(tab) == unchecked and tab.is_disabled("Save"), () => wait(2s))
  } else {
    stroke(tab, "Hill road", [(1, 1)])
    wait(2s)
    expect report(tab) == "Par is 13."
  }
}

test "Check gives up on a field with three wagons, and doesn't say that there's no way" {
  set_time_limit(5m)
  tab = open_draft(open_field())
  expect check(tab) == "Par is 18."
  for row in [4, 6, 8] { stroke(tab, "Wagon", [(9, row)]) }
  expect check(tab) == "The search gave up after 50,000 positions, so the par isn't known."
}

test "a new draft is grass or a copy, and beginning one can be undone and redone" {
  tab = open_workshop()
  build_mile(tab)
  begin(tab, "Haywain End")
  expect draft_in(tab) == copy_of(1) and check(tab) == "Par is 16."
  begin(tab, "Plain grass")
  expect draft_in(tab) == Plan() and report(tab) == unchecked

  for _ in 0..2 { tab.click("Undo") }
  expect draft_in(tab) == mile()
  tab.click("Redo")
  expect draft_in(tab) == copy_of(1)
}

test "once a save has worked, the workshop no longer refuses the name" {
  tab = open_draft(mile())
  save_as(tab, "")
  expect report(tab) == "Give it a name of 1 to 30 characters."
  tab.type("Name", "m")
  tab.press_in("Name", "enter")
  expect title(tab) == "m"
  tab.click("Workshop")
  expect report(tab) == "Par is 13."
}

type Trouble = long_name | no_room | too_many | misfit | draft_not_kept

test "whatever was refused before, the workshop gives just the par after a save that works" {
  set_time_limit(240s)
  (trouble, is_known) = (each(Trouble.all), each(false, true))
  tab = open_draft(plus(bare_lane(), [rig_at(2, 6, :east)]))
  tab.set_storage_full(trouble == :draft_not_kept)
  stroke(tab, "Hill road", [(18, 6)])
  tab.set_storage_full(trouble is :no_room | :draft_not_kept)
  if trouble == :too_many { store_fifty_villages(tab, is_heard: false) }

  if trouble == :misfit {
    _ = check(tab)
    stroke(tab, "Hill road", [(1, 1)])
  } else {
    save_as(tab, if trouble == :long_name { "m".repeat(31) } else { "m" })
  }

  expect tab.count(css(".refused")) == 1
  tab.set_storage_full(false)
  if is_known {
    store_village(tab, "Known", mile(), 0, is_heard: false)
  } else {
    tab.store(:local, "long-blade-village/0", none)
  }

  tab.type("Name", "m")
  tab.click("Save")
  expect title(tab) == if is_known { "Known" } else { "m" }
  tab.click("Workshop")
  expect report(tab) == "Par is 13." and tab.count(css(".refused")) == 0 and draft_in(tab) == mile()
}

test "How to play explains the workshop" {
  tab = open_workshop()
  tab.click("How to play")
  expect tab.texts(css(".workshop-help b")) == ["Build", "Try it", "Check", "Save", "Share"]
}

test "the workshop, and a village with the widest name, fit five screens without scrolling" {
  set_time_limit(120s)
  (width, height) = each((375, 740), (844, 390), (820, 1180), (1024, 640), (1920, 1080))
  tab = open_draft(mile())
  tab.resize(width, height)
  tab.click("Signpost")
  for last in [".finish", ".tools"] {
    if last == ".tools" { save_as(tab, "W".repeat(30)) }
    expect not tab.overflows_horizontally(css("html"))
    for part in [".board", last] {
      box = tab.bounding_box(css(part))
      expect box.y + box.height <= F64(height)
    }
  }
}

test "random clicks and keys never break the workshop" {
  set_time_limit(120s)
  tab = open_saved(mile(), "Mile")
  tab.click("Workshop")
  tab.run_random_steps(60)
}

test "a refusal during a check shows until the answer comes, even if Check is pressed again" {
  tab = open_draft(mile())
  tab.click("Check")
  stroke(tab, "Hill road", [(1, 1)])
  tab.click("Check")
  expect report(tab) == "The hill road has to be on a lane at the board's edge."
  expect tab.count(css(".refused")) == 1 and tab.attribute("Check", "aria-busy") == "true"
  wait(1s)
  expect report(tab) == "Par is 13." and tab.count(css(".refused")) == 0

  // One that comes afterward leaves the par standing.
  stroke(tab, "Hill road", [(1, 1)])
  expect tab.count(css(".refused")) == 1 and tab.is_enabled("Save")
}
