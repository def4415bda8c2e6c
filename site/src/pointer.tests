import random
import test_tabs { BrowserTab, css, wait }
import ./builder { open_saved }
import ./player {
  Device, color_on, open_game, pixels_at, point_to, report, rig_place, score, steer,
}
import ./rules/building { mile }

with test_tabs

test "an arrow on the board previews its move, and a click makes it" {
  tab = open_game()
  point_to(tab, 6.9, 4.1)
  wait(300ms)
  expect color_on(tab, ".action", 8.8, 4.0) == "#ffffff"
  tab.pointer_down()
  tab.pointer_up()
  expect rig_place(tab).starts_with("The front carrier is at column 7, row 4,")
}

test "a click on the grass does nothing" {
  tab = open_game()
  point_to(tab, 8.0, 6.0)
  tab.pointer_down()
  point_to(tab, 10.0, 4.0)
  tab.pointer_up()
  expect score(tab)[0] == "0"
}

test "a carrier follows a drag round a corner, and stays put once it's let go" {
  tab = open_game()
  point_to(tab, 6.0, 4.0)
  tab.pointer_down()
  for x in [6.5, 6.8, 6.5, 7.9, 9.0, 10.0] { point_to(tab, x, 4.0) }
  expect score(tab)[0] == "3" and report(tab) == "The tip would hit a house."

  point_to(tab, 9.2, 5.0)
  tab.pointer_up()
  point_to(tab, 9.0, 7.0)
  expect score(tab)[0] == "4"
  expect rig_place(tab).starts_with("The front carrier is at column 9, row 5,")
}

test "a second finger doesn't steal a drag, and a canceled touch ends it" {
  tab = open_game()
  (x, y) = pixels_at(tab, 6.0, 4.0)
  (further, _) = pixels_at(tab, 7.0, 4.0)
  tab.finger_down(css(".action"), x, y)
  tab.finger_down(css(".action"), further, y, finger: 2)
  tab.finger_move(css(".action"), further + 40.0, y, finger: 2)
  tab.finger_up(finger: 2)
  expect score(tab)[0] == "0"

  tab.finger_move(css(".action"), further, y)
  expect score(tab)[0] == "1" and tab.count(css(".dragging")) == 1
  tab.cancel_touch()
  expect tab.count(css(".dragging")) == 0
}

test "a drag that ends on the hill road doesn't carry on into the next village" {
  tab = open_game()
  steer(tab, "Fe Fe Fe Fs Fs Fs Fs Rs Fe Fe Re Fs")
  point_to(tab, 13.0, 11.0)
  tab.pointer_down()
  point_to(tab, 13.0, 12.0)
  wait(1s)
  expect tab.count(css(".dragging")) == 0
  tab.press("enter")
  point_to(tab, 10.0, 9.0)
  expect tab.is_visible("Haywain End") and score(tab)[0] == "0"
}

fn flick(tab: BrowserTab, from: (F64, F64), to: (F64, F64)) {
  point_to(tab, from.0, from.1)
  tab.pointer_down()
  point_to(tab, to.0, to.1)
}

test "a flick over three markers drives all three, and each is undone on its own" {
  tab = open_game()
  flick(tab, (6.0, 4.0), (9.0, 4.0))
  expect score(tab)[0] == "3" and report(tab) == ""
  tab.pointer_up()
  tab.click("Undo")
  expect score(tab)[0] == "2"
  expect rig_place(tab).starts_with("The front carrier is at column 8, row 4,")
}

test "a flick stops at the first refusal, and shows its point of contact" {
  tab = open_game()
  flick(tab, (6.0, 4.0), (11.0, 4.0))
  expect score(tab)[0] == "3" and report(tab) == "The tip would hit a house."
  wait(2s)
  expect color_on(tab, ".action", 11.5, 4.0) == "#e0231b"
}

test "a flick stops at the hill road, and its moves are the score" {
  tab = open_game()
  steer(tab, "Fe Fe Fe Fs Fs Fs Fs Rs Fe Fe Re")
  flick(tab, (13.0, 10.0), (13.0, 13.2))
  expect score(tab) == ["13", "13", "13"] and tab.count(css(".dragging")) == 0
}

test "wherever a flick ends, trembling there makes no more moves" {
  set_time_limit(120s)
  tab = open_game()
  var counts = List<Text>()
  for carrier in [6.0, 3.0] {
    for (x, y) in [(1.0, 4.0), (6.6, 4.0), (9.0, 7.0), (9.0, 1.0), (18.0, 6.0), (10.0, 12.0)] {
      flick(tab, (carrier, 4.0), (x, y))
      before = (score(tab), rig_place(tab), report(tab))
      for tremble in [0.02, 0.0] { point_to(tab, x + tremble, y) }
      expect (score(tab), rig_place(tab), report(tab)) == before
      counts.push(score(tab)[0])
      tab.pointer_up()
      tab.press("r")
    }
  }

  // These were counted by trembling at each spot, with one move to a tremble.
  expect counts.join(" ") == "2 0 6 3 3 8 2 3 3 3 3 3"
}

// Drags the first village's front carrier two markers east, and keeps the button down.
fn drag_two_markers(tab: BrowserTab) {
  point_to(tab, 6.0, 4.0)
  tab.pointer_down()
  for x in [7.0, 8.0] { point_to(tab, x, 4.0) }
}

test "a restart or an undo isn't followed by a move when the pointer stirs" {
  (key, count, way_back) = each(("r", "0", "Undo"), ("z", "1", "Redo"))
  tab = open_game()
  drag_two_markers(tab)
  expect score(tab)[0] == "2"
  tab.press(key)
  point_to(tab, 8.05, 4.0)
  expect score(tab)[0] == count

  tab.pointer_up()
  tab.click(way_back)
  expect score(tab)[0] == "2"
}

// Whether the drag that's under way still pulls its carrier. This lets go, and starts over.
fn still_pulls(tab: BrowserTab) -> Bool {
  before = rig_place(tab)
  for x in [5.0, 9.0] {
    point_to(tab, x, 4.0)
    if rig_place(tab) != before { break }
  }

  has_pulled = rig_place(tab) != before or tab.count(css(".dragging")) > 0
  tab.pointer_up()
  tab.press("r")
  has_pulled
}

test "a drag ends at any key that drives, undoes, redoes or restarts, and at no other" {
  set_time_limit(120s)
  ending: List<Text> = ["up", "right", "down", "left", "w", "a", "s", "d", "z", "ctrl+z", "y", "r"]
  others: List<Text> = ["shift+right", "shift+a", "h", "q"]
  tab = open_game()
  var survived = List<Text>()
  for key in ending + others {
    drag_two_markers(tab)
    tab.press(key)
    if still_pulls(tab) { survived.push(key) }
  }

  expect survived == others
}

test "a drag ends at any button that changes the game, when that's pressed from the keyboard" {
  set_time_limit(120s)
  tab = open_game()
  var survived = List<Text>()
  for button in ["Front east", "Rear west", "Front north", "Undo", "Redo", "Restart"] {
    steer(tab, "Fe Fe")
    tab.press("z")
    point_to(tab, 7.0, 4.0)
    tab.pointer_down()
    tab.press_in(button, "enter")
    if still_pulls(tab) { survived.push(button) }
  }

  expect survived == []
}

test "a drag doesn't carry on into a village that's chosen from the keyboard" {
  tab = open_game()
  drag_two_markers(tab)
  tab.press_in("Villages", "enter")
  tab.press_in(css(".atlas li:nth-child(8) button"), "enter")
  expect tab.is_visible("Latchkey Parva") and not still_pulls(tab)
}

test "a drag that's let go behind a dialog is over" {
  tab = open_game()
  drag_two_markers(tab)
  tab.press_in(each("Villages", "How to play"), "enter")
  tab.pointer_up()
  tab.press("escape")
  point_to(tab, 9.0, 4.0)
  expect tab.count(css("dialog")) == 0 and score(tab)[0] == "2"
}

fn is_at_column(tab: BrowserTab, column: Int) -> Bool {
  rig_place(tab).starts_with("The front carrier is at column {column}, row 6,")
}

test "on a phone, a drag that begins off the carrier's middle follows the finger" {
  set_time_limit(120s)
  tab = open_saved(mile(), "Mile")
  tab.resize(390, 844)
  ((middle, y), (west_arrow, _)) = (pixels_at(tab, 5.0, 6.0), pixels_at(tab, 4.28, 6.0))
  for start in [middle - 8.0, middle + 8.0, west_arrow] {
    tab.finger_down(css(".action"), start, y)
    tab.finger_move(css(".action"), pixels_at(tab, 10.0, 6.0).0, y)
    tab.finger_up()
    expect score(tab)[0] == "5" and is_at_column(tab, 10)
    tab.press("r")
  }
}

test "an arrow's move is made as the press lifts, unless an undo has called it off" {
  tab = open_saved(mile(), "Mile")
  point_to(tab, 5.72, 6.0)
  tab.pointer_down()
  expect score(tab)[0] == "0"
  (x, y) = pixels_at(tab, 5.72, 6.0)
  tab.point_at(css(".action"), x + 3.0, y)
  tab.pointer_up()
  expect score(tab)[0] == "1" and is_at_column(tab, 6)

  point_to(tab, 6.72, 6.0)
  tab.pointer_down()
  tab.press("z")
  tab.pointer_up()
  expect score(tab)[0] == "0"
}

// A plain model of a press on the mile's front carrier or one of its arrows. Places are columns
// along the lane, and `arrow` is the way that the pressed arrow points, or 0.
data Model { carrier: F64, down_at: F64, arrow: F64, moves: Int = 0 }

fn Model.step(edit self, way: F64) { (@carrier, @moves) = (@carrier + way, @moves + 1) }

fn Model.slide_to(edit self, x: F64) {
  if (x - @down_at).abs() >= 0.5 { @arrow = 0.0 }
  if @arrow != 0.0 { return }
  while x - @carrier > 0.65 { @step(1.0) }
  while @carrier - x > 0.65 { @step(-1.0) }
}

type Ending = lift | interruption | redo

test "any press makes its arrow's one move, or the moves of a drag, or is called off" {
  set_time_limit(240s)
  device = each(Device.all)
  var dice = random.new(7)
  tab = open_saved(mile(), "Mile")
  for _ in 0..30 {
    for key in ["r", "right", "right", "right"] { tab.press(key) }
    offset = [-1.22, -0.72, -0.42, -0.22, 0.02, 0.32, 0.42, 0.72, 1.22][dice.below(9)]
    arrow = if offset.abs() < 0.36 { 0.0 } else { offset / offset.abs() }
    var model = Model { carrier: 8.0, down_at: 8.0 + offset, arrow, moves: 3 }, x = model.down_at
    (across, down) = pixels_at(tab, x, 6.0)
    device.press(tab, css(".action"), across, down)

    for _ in 0..dice.below(4) {
      expect score(tab)[0] == "{model.moves}"
      next = model.down_at + [-2.0, -0.55, -0.45, 0.0, 0.45, 0.55, 4.0][dice.below(7)]
      device.slide(tab, css(".action"), pixels_at(tab, next, 6.0).0, down)
      if device == :finger {
        for eighth in 1..8 { model.slide_to(x + (next - x) * F64(eighth) / 8.0) }
      }

      model.slide_to(next)
      x = next
    }

    // There's nothing to redo, but the key still ends a drag.
    ending = [
      Ending.lift,
      :lift,
      :redo,
      if device == :finger { :interruption } else { :lift },
    ][dice.below(4)]
    if ending == :lift and model.arrow != 0.0 { model.step(model.arrow) }
    if ending == :redo { tab.press("y") }
    if ending == :interruption { tab.cancel_touch() } else { device.lift(tab) }

    expect score(tab)[0] == "{model.moves}" and is_at_column(tab, model.carrier.to_int_clamped())
  }
}
