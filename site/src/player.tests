// What a player does and sees, for the page tests. Columns and rows count from 1, and a whole
// number is the middle of its square.
import json
import test_tabs { BrowserTab, TestColor, css, open_tab }
import ./rules/driving { moves_in }
import ./rules/levels
import ./rules/records { Records }
import ./rules/routes
import ./wording

pub const first_route = routes.shortest[0]

pub fn open_game() -> BrowserTab {
  tab = open_tab("/")
  tab.set_frame_rate(10)
  tab
}

// Presses the buttons for a route such as "Fe Rn".
pub fn steer(tab: BrowserTab, route: Str) {
  for move in moves_in(route) { tab.click(wording.name_of(move)) }
}

pub fn choose(tab: BrowserTab, village: Str) {
  tab.click("Villages")
  tab.click(css(".atlas b", text: village))
}

// Saves these bests by their villages' names, as another tab would, in place of any others.
pub fn store_bests(tab: BrowserTab, bests: [(Text, Int)]) {
  tab.store(:local, "long-blade", json.encode(Records { fewest_moves: Map.of(bests, it => it) }))
}

pub fn store_twelve_bests(tab: BrowserTab) {
  store_bests(tab, levels.all.map(level => (level.course().key, 99)))
}

pub fn score(tab: BrowserTab) -> List<Text> { tab.texts(css(".score dd")) }
pub fn report(tab: BrowserTab) -> Text { tab.texts(css(".report")).join("") }
pub fn rig_place(tab: BrowserTab) -> Text { tab.name_of(css(".action")) }

// Where a place on the map is, in pixels from the board's corner.
pub fn pixels_at(tab: BrowserTab, column: F64, row: F64) -> (F64, F64) {
  square = tab.bounding_box(css(".board")).width / 18.0
  ((column - 0.5) * square, (row - 0.5) * square)
}

// Moves the mouse to a place on the map, in the game or the workshop.
pub fn point_to(tab: BrowserTab, column: F64, row: F64) {
  (across, down) = pixels_at(tab, column, row)
  tab.point_at(css(".board"), across, down)
}

// What presses on the page. Its places are in pixels from the target's corner.
pub type Device = mouse | finger

pub fn Device.press(self, tab: BrowserTab, target: Str, x: F64, y: F64) {
  match self {
    :mouse => {
      tab.point_at(target, x, y)
      tab.pointer_down()
    }
    :finger => tab.finger_down(target, x, y)
  }
}

pub fn Device.slide(self, tab: BrowserTab, target: Str, x: F64, y: F64) {
  match self {
    :mouse => tab.point_at(target, x, y)
    :finger => tab.finger_move(target, x, y)
  }
}

pub fn Device.lift(self, tab: BrowserTab) {
  match self {
    :mouse => tab.pointer_up()
    :finger => tab.finger_up()
  }
}

// The color that one of the board's canvases has at a place on the map, or "" if it's clear there.
pub fn color_on(tab: BrowserTab, canvas: Str, column: F64, row: F64) -> Text {
  (across, down) = pixels_at(tab, column, row)
  TestColor { r, g, b, a } = tab.color_at(css(".board {canvas}"), across, down)
  if a == 0 { "" } else { "#{r.hex(2)}{g.hex(2)}{b.hex(2)}" }
}
