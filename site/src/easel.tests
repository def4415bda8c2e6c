import test_tabs { css, wait }
import ./builder { draft_in, open_workshop, point_at, stroke }
import ./player { color_on, pixels_at, report, score }
import ./rules/building { at, bare_lane, painted }
import ./rules/village { Ground }
import ./rules/plan { Plan }

with test_tabs

test "each brush paints its own ground, and the draft outlasts a reload" {
  tab = open_workshop()
  stroke(tab, "Lane", [(1, 6), (18, 6)])
  var built = bare_lane()
  brushes = [
    ("Grass", Ground.grass),
    ("Pond", :pond),
    ("Garden", :wall),
    ("House", :house),
    ("Tree", :tree),
  ]
  for index, (brush, ground) in brushes {
    stroke(tab, brush, [(10 + index, 6)])
    built.paint(at(10 + index, 6), ground)
  }

  expect draft_in(tab) == built
  for _ in 0..2 {
    wait(300ms)
    expect color_on(tab, ".sketch", 2.0, 5.0) == "#fffdf4"    // A road marker.
    expect color_on(tab, ".sketch", 10.0, 5.44) == "#d5cf9a"  // The pond's bank.
    tab.reload()
    tab.click("Workshop")
  }
}

test "undo and redo take a whole stroke, even one that left the board, and a no-op adds no step" {
  tab = open_workshop()
  stroke(tab, "Lane", [(5, 6), (1, 6), (20, 6), (20, 2)])
  stroke(tab, "Tree", [(1, 1)])
  stroke(tab, "Grass", [(3, 3), (9, 4)])
  tab.click("Undo")
  expect draft_in(tab) == bare_lane()
  tab.click("Undo")
  expect draft_in(tab) == Plan() and tab.is_disabled("Undo")
  for _ in 0..2 { tab.click("Redo") }
  expect draft_in(tab) == painted(bare_lane(), at(1, 1), :tree) and tab.is_disabled("Redo")
}

test "an undo in the middle of a stroke ends it" {
  tab = open_workshop()
  point_at(tab, 1, 6)
  tab.pointer_down()
  point_at(tab, 9, 6)
  tab.press_in("Undo", "enter")
  point_at(tab, 12, 6)
  tab.pointer_up()
  expect draft_in(tab) == Plan() and tab.is_enabled("Redo")
}

test "a finger paints on a phone, and a second one doesn't steal its stroke" {
  tab = open_workshop()
  tab.resize(375, 740)
  ((left, y), (right, top)) = (pixels_at(tab, 0.0, 5.0), pixels_at(tab, 17.0, 0.0))
  tab.finger_down(css(".sheet"), left, y)
  tab.finger_down(css(".sheet"), right, top, finger: 2)
  tab.finger_move(css(".sheet"), left, top, finger: 2)
  tab.finger_up(finger: 2)
  tab.finger_move(css(".sheet"), right, y)
  tab.finger_up()
  expect draft_in(tab) == bare_lane()
}

test "a draft that can't be read is plain grass, and one that can't be saved goes on" {
  tab = open_workshop()
  tab.store(:local, "long-blade-draft", "[[")
  tab.reload()
  tab.click("Workshop")
  tab.set_storage_full(true)
  stroke(tab, "Lane", [(1, 6), (9, 6)])
  expect report(tab).ends_with("This browser couldn't save the draft.")

  tab.set_storage_full(false)
  stroke(tab, "Lane", [(10, 6), (18, 6)])
  expect draft_in(tab) == bare_lane() and not report(tab).contains("couldn't save")
}

test "the keys don't drive while the workshop is open, and the journey is there afterward" {
  tab = open_workshop()
  for key in ["right", "d"] { tab.press(key) }
  tab.click("Back to play")
  tab.press("right")
  expect score(tab) == ["1", "13", "–"]
}
