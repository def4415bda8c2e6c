// The second half of a double click, when its first has closed a card or a dialog.
import test_tabs { BrowserTab, css, wait }
import ./builder { check, draft_in, open_draft, open_workshop, try_it }
import ./player { steer }
import ./rules/building { at, copy_of, mile, painted }

with test_tabs

// A place in the window, in pixels.
data Spot { x: F64, y: F64 }

fn middle_of(tab: BrowserTab, target: Str) -> Spot {
  box = tab.bounding_box(target)
  Spot { x: box.x + box.width / 2.0, y: box.y + box.height / 2.0 }
}

// Presses whatever is there.
fn press(tab: BrowserTab, spot: Spot, is_touch: Bool = false) {
  layer = css(if tab.count(css("dialog")) > 0 { "dialog" } else { "html" })
  box = tab.bounding_box(layer)
  if is_touch {
    tab.finger_down(layer, spot.x - box.x, spot.y - box.y)
    tab.finger_up()
  } else {
    tab.point_at(layer, spot.x - box.x, spot.y - box.y)
    tab.pointer_down()
    tab.pointer_up()
  }
}

test "a double click on the way back from a trial paints nothing, but a later click does" {
  set_time_limit(120s)
  tab = open_draft(mile())
  tab.click("House")
  try_it(tab)
  steer(tab, "Fe ".repeat(13))
  wait(1s)
  spot = middle_of(tab, "Back to the workshop")
  press(tab, spot)
  wait(each(80ms, 200ms, 400ms))
  press(tab, spot)
  expect draft_in(tab) == mile() and tab.is_enabled("Save")

  wait(1s)
  press(tab, spot)
  expect draft_in(tab) == painted(mile(), at(14, 9), :house)
}

test "a double click or a double tap in New draft gives an exact copy" {
  set_time_limit(120s)
  (index, par, is_phone) = each((1, 16, false), (0, 13, true))
  tab = open_workshop()
  if is_phone { tab.resize(390, 844) }
  tab.click("New draft")
  spot = middle_of(tab, css(".atlas li:nth-child({index + 2}) button"))
  press(tab, spot, is_touch: is_phone)
  wait(100ms)
  press(tab, spot, is_touch: is_phone)
  expect draft_in(tab) == copy_of(index) and check(tab) == "Par is {par}."
}
