import test_tabs { css, wait }
import ./builder { build_mile, click_on, draft_in, open_workshop, stroke }
import ./player { color_on, pixels_at, point_to, report, score }
import ./rules/building { at, bare_lane, mile, painted, plus, rig_at, wagon }
import ./rules/plan { Plan }
import ./rules/village { Ground }

with test_tabs

test "each brush paints its own ground, and the draft outlasts a reload" {
  tab = open_workshop()
  stroke(tab, "Lane", [(1, 6), (18, 6)])
  var built = bare_lane()
  brushes = [
    ("Grass", Ground.grass),
    ("Pond", :pond),
    ("Garden", :wall),
    ("House", :house),
    ("Tree", :tree),
  ]
  for index, (brush, ground) in brushes {
    stroke(tab, brush, [(10 + index, 6)])
    built.paint(at(10 + index, 6), ground)
  }

  expect draft_in(tab) == built
  for _ in 0..2 {
    wait(300ms)
    expect color_on(tab, ".sketch", 3.0, 6.0) == "#fffdf4"    // A road marker.
    expect color_on(tab, ".sketch", 11.0, 6.44) == "#d5cf9a"  // The pond's bank.
    tab.reload()
    tab.click("Workshop")
  }
}

test "undo and redo take a whole stroke, even one that left the board, and a no-op adds no step" {
  tab = open_workshop()
  stroke(tab, "Lane", [(5, 6), (1, 6), (20, 6), (20, 2)])
  stroke(tab, "Tree", [(1, 1)])
  stroke(tab, "Grass", [(3, 3), (9, 4)])
  tab.click("Undo")
  expect draft_in(tab) == bare_lane()
  tab.click("Undo")
  expect draft_in(tab) == Plan() and tab.is_disabled("Undo")
  for _ in 0..2 { tab.click("Redo") }
  expect draft_in(tab) == painted(bare_lane(), at(1, 1), :tree) and tab.is_disabled("Redo")
}

test "an undo in the middle of a stroke ends it" {
  tab = open_workshop()
  point_to(tab, 1.0, 6.0)
  tab.pointer_down()
  point_to(tab, 9.0, 6.0)
  tab.press_in("Undo", "enter")
  point_to(tab, 12.0, 6.0)
  tab.pointer_up()
  expect draft_in(tab) == Plan() and tab.is_enabled("Redo")
}

test "a finger paints on a phone, and a second one doesn't steal its stroke" {
  tab = open_workshop()
  tab.resize(375, 740)
  ((left, y), (right, top)) = (pixels_at(tab, 1.0, 6.0), pixels_at(tab, 18.0, 1.0))
  tab.finger_down(css(".sheet"), left, y)
  tab.finger_down(css(".sheet"), right, top, finger: 2)
  tab.finger_move(css(".sheet"), left, top, finger: 2)
  tab.finger_up(finger: 2)
  tab.finger_move(css(".sheet"), right, y)
  tab.finger_up()
  expect draft_in(tab) == bare_lane()
}

test "a draft that can't be read is plain grass, and one that can't be saved goes on" {
  tab = open_workshop()
  tab.store(:local, "long-blade-draft", "[[")
  tab.reload()
  tab.click("Workshop")
  tab.set_storage_full(true)
  stroke(tab, "Lane", [(1, 6), (9, 6)])
  expect report(tab).ends_with("This browser couldn't save the draft.")

  tab.set_storage_full(false)
  stroke(tab, "Lane", [(10, 6), (18, 6)])
  expect draft_in(tab) == bare_lane() and not report(tab).contains("couldn't save")
}

test "the keys don't drive while the workshop is open, and the journey is there afterward" {
  tab = open_workshop()
  for key in ["right", "d"] { tab.press(key) }
  tab.click("Back to play")
  tab.press("right")
  expect score(tab) == ["1", "13", "–"]
}

test "each piece is placed by clicks or by a drag, and is drawn where it stands" {
  tab = open_workshop()
  build_mile(tab)
  stroke(tab, "Wagon", [(10, 6)])
  is_dragged = each(true, false)
  for (tool, first, second) in [("Gate", (12, 5), (12, 6)), ("Signpost", (14, 7), (15, 6))] {
    if is_dragged {
      stroke(tab, tool, [first, second])
    } else {
      stroke(tab, tool, [first])
      expect tab.count(css(".choice")) == if tool == "Gate" { 4 } else { 3 }
      click_on(tab, second.0, second.1)
    }
  }

  expect draft_in(tab) == plus(mile(), [
    wagon(10, 6),
    :prop(:gate(at(12, 5), :south)),
    :prop(:signpost(at(14, 7), at(15, 6), :east)),
  ])
  wait(300ms)
  expect color_on(tab, ".sketch", 9.635, 6.0) == "#9a4a2a"  // The wagon's side.
  expect color_on(tab, ".sketch", 15.0, 6.25) == "#7b3fb8"  // The arrow on the junction.
  expect color_on(tab, ".sketch", 6.9, 6.0) == "#e23b32"    // The blade's red tip.
  expect color_on(tab, ".sketch", 18.35, 6.0) == "#59616b"  // The hill road.
}

test "a piece that doesn't fit is refused with the reason, and leaves nothing to undo" {
  tab = open_workshop()
  build_mile(tab)
  tries: List<(Text, List<(Int, Int)>, Text)> = [
    ("Gate", [(9, 6)], "A post has to stand on grass."),
    ("Gate", [(9, 5), (10, 6)], "A gate lies across a square that's beside its post."),
    ("Gate", [(18, 5), (19, 5)], "A gate has to lie across grass or a lane."),
    ("Signpost", [(9, 5), (9, 4)], "A signpost has to govern a lane."),
    ("Rig", [(9, 6), (12, 7)], "The rig needs four lane squares in a line."),
    ("Rig", [(15, 6), (16, 6)], "The hill road can't be under the rig."),
    ("Hill road", [(9, 6)], "The hill road has to be on a lane at the board's edge."),
    ("Turn", [(18, 6)], "There's no gate, signpost or rig there to turn."),
  ]
  for (tool, squares, reason) in tries {
    stroke(tab, tool, squares)
    expect report(tab) == reason and draft_in(tab) == mile()
  }

  tab.click("Undo")
  expect draft_in(tab) == plus(bare_lane(), [rig_at(2, 6, :east)])
    and report(tab).starts_with("Check finds")
}

test "turning and removing are steps, and one undo brings back what a stroke painted away" {
  tab = open_workshop()
  build_mile(tab)
  stroke(tab, "Turn", [(3, 6)])
  expect draft_in(tab) == plus(mile(), [rig_at(5, 6, :west)])
  stroke(tab, "Remove", [(3, 6)])
  expect draft_in(tab) == plus(bare_lane(), [:hill_road(at(18, 6))])
  for _ in 0..2 { tab.click("Undo") }

  stroke(tab, "Grass", [(1, 6), (18, 6)])
  expect draft_in(tab) == Plan()
  tab.click("Undo")
  expect draft_in(tab) == mile()
}

test "a piece that's half placed is dropped at a second click there, or another tool, or an undo" {
  tab = open_workshop()
  build_mile(tab)
  stroke(tab, "Gate", [(9, 5)])
  expect report(tab) == "Now choose its second square."
  way = each("", "Signpost", "Undo")
  if way == "" { click_on(tab, 9, 5) } else { tab.click(way) }
  expect tab.count(css(".anchor")) == 0 and draft_in(tab)?.props == []
}

test "a stroke that's let go behind a dialog is over" {
  tab = open_workshop()
  point_to(tab, 1.0, 6.0)
  tab.pointer_down()
  point_to(tab, 18.0, 6.0)
  tab.press_in(each("New draft", "How to play"), "enter")
  tab.pointer_up()
  tab.press("escape")
  point_to(tab, 9.0, 9.0)
  expect draft_in(tab) == bare_lane()
}
