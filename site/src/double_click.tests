// The second half of a double click, when its first has closed a card or a dialog.
import test_tabs { BrowserTab, css, wait }
import ./builder { check, draft_in, open_draft, open_saved, open_workshop, stroke, try_it }
import ./player { Device, pixels_at, score, steer }
import ./rules/building { at, copy_of, mile, painted }

with test_tabs

// A place in the window, in pixels.
data Spot { x: F64, y: F64 }

fn middle_of(tab: BrowserTab, target: Str) -> Spot {
  box = tab.bounding_box(target)
  Spot { x: box.x + box.width / 2.0, y: box.y + box.height / 2.0 }
}

// Presses whatever is there.
fn press(tab: BrowserTab, spot: Spot, device: Device = :mouse) {
  layer = css(if tab.count(css("dialog")) > 0 { "dialog" } else { "html" })
  box = tab.bounding_box(layer)
  device.press(tab, layer, spot.x - box.x, spot.y - box.y)
  device.lift(tab)
}

test "a double click on the way back from a trial paints nothing, but a later click does" {
  set_time_limit(120s)
  tab = open_draft(mile())
  tab.click("House")
  try_it(tab)
  steer(tab, "Fe ".repeat(13))
  wait(1s)
  spot = middle_of(tab, "Back to the workshop")
  press(tab, spot)
  wait(each(80ms, 200ms, 400ms))
  press(tab, spot)
  expect draft_in(tab) == mile() and tab.is_enabled("Save")

  wait(1s)
  press(tab, spot)
  expect draft_in(tab) == painted(mile(), at(14, 9), :house)
}

test "a double click or a double tap in New draft gives an exact copy" {
  set_time_limit(120s)
  (index, par, device) = each((1, 16, Device.mouse), (0, 13, :finger))
  tab = open_workshop()
  if device == :finger { tab.resize(390, 844) }
  tab.click("New draft")
  spot = middle_of(tab, css(".atlas li:nth-child({index + 2}) button"))
  press(tab, spot, device: device)
  wait(100ms)
  press(tab, spot, device: device)
  expect draft_in(tab) == copy_of(index) and check(tab) == "Par is {par}."
}

fn spot_on_board(tab: BrowserTab, column: F64, row: F64) -> Spot {
  (board, (across, down)) = (tab.bounding_box(css(".board")), pixels_at(tab, column, row))
  Spot { x: board.x + across, y: board.y + down }
}

// A press that follows the one that closed something, and is so many pixels from it.
data Second { delay: Duration, across: F64 = 0.0, down: F64 = 0.0, should_work: Bool }

const seconds: List<Second> = [
  Second { delay: 0ms, should_work: false },
  Second { delay: 490ms, should_work: false },
  Second { delay: 100ms, across: -21.0, down: 21.0, should_work: false },
  Second { delay: 510ms, should_work: true },
  Second { delay: 100ms, across: -22.0, down: 22.0, should_work: true },
]

// Opens something over the board, and returns a spot where a press closes it.
fn cover_draft(tab: BrowserTab, way: Str) -> Spot {
  if way == "a notice" {
    tab.visit("/#junk")
    return middle_of(tab, css(".toast button"))
  }

  tab.click(way)
  if way == "New draft" { return middle_of(tab, css(".atlas li:nth-child(1) button")) }
  spot_on_board(tab, 2.0, 3.0)  // This is outside the dialog.
}

test "whatever a press closes, a second one only paints if it's later or elsewhere" {
  set_time_limit(240s)
  (way, device) = (each("a notice", "New draft", "How to play", "Villages"), each(Device.all))
  tab = open_workshop()
  stroke(tab, "Pond", [(1, 1)])

  // In a window this small, a notice is over the board.
  if way == "a notice" { tab.resize(390, 400) }
  for second in seconds {
    tab.press("z")
    before = draft_in(tab)
    spot = cover_draft(tab, way)
    wait(1s)
    press(tab, spot, device: device)
    wait(second.delay)
    press(tab, Spot { x: spot.x + second.across, y: spot.y + second.down }, device: device)
    expect tab.count(css("dialog")) == 0 and (draft_in(tab) != before) == second.should_work
    wait(1s)
  }
}

test "whatever a press closes, a second one only drives if it's later or elsewhere" {
  set_time_limit(240s)
  (way, device) = (each("Share", "Villages", "How to play"), each(Device.all))
  tab = open_saved(mile(), "Mile")
  for second in seconds {
    tab.press("r")
    tab.click(way)
    wait(1s)

    // Both presses are outside the dialog, and the second is on the rear carrier's west arrow.
    arrow = spot_on_board(tab, 1.28, 6.0)
    press(tab, Spot { x: arrow.x - second.across, y: arrow.y - second.down }, device: device)
    wait(second.delay)
    press(tab, arrow, device: device)
    expect tab.count(css("dialog")) == 0
      and score(tab)[0] == if second.should_work { "1" } else { "0" }
    wait(1s)
  }
}

test "a double click that closes a dialog doesn't press Undo behind it" {
  tab = open_draft(mile())
  stroke(tab, "Tree", [(3, 3)])
  spot = middle_of(tab, "Undo")
  tab.click("How to play")
  wait(1s)
  device = each(Device.all)
  for _ in 0..2 {
    press(tab, spot, device: device)
    wait(100ms)
  }

  expect tab.count(css("dialog")) == 0 and draft_in(tab) == painted(mile(), at(3, 3), :tree)
}

test "a double click that closes nothing is two presses" {
  tab = open_draft(mile())
  tab.click("Turn")
  for _ in 0..2 { press(tab, spot_on_board(tab, 3.0, 6.0)) }
  expect draft_in(tab) == mile() and tab.is_enabled("Undo")
}
