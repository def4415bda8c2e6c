// A click or a tap that closes a dialog uncovers whatever was behind it. The second half of a
// double click wasn't meant for that, so it's a stray press, and does nothing there.
import browser
import ./rules/geometry { Point }

const most_milliseconds = 500.0
const most_pixels = 30.0

// The last click on a dialog, its backdrop or a notice's button. The next can only land behind
// that if it has closed.
data Closing { at: Point, time_stamp: F64 }
var closing: Closing? = none

var was_last_press_stray = false

fn place_of(event: PointerEvent) -> Point { Point { x: event.client_x, y: event.client_y } }

pub fn is_stray(press: PointerEvent) -> Bool {
  @closing is some(first)
    and press.time_stamp - first.time_stamp <= most_milliseconds
    and (place_of(press) - first.at).length() <= most_pixels
}

pub fn note_press(event: PointerEvent) { @was_last_press_stray = is_stray(event) }

pub fn note_lift(event: PointerEvent) {
  target = browser.event_of(event.handle)?.target?.as<Element>() else return
  if target.closest("dialog, .toast button") is not none {
    @closing = Closing { at: place_of(event), time_stamp: event.time_stamp }
  }
}

// Keeps a stray press's click from the buttons in `area`. A click that's made by a key has no
// count.
pub fn shield(area: HTMLElement) {
  area.on_click(
    click => if @was_last_press_stray and click.detail > 0 {
      click.stop_propagation()
      click.prevent_default()
    },
    capture: true,
  )
}
