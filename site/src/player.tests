// What a player does and sees, for the page tests.
import test_tabs { BrowserTab, TestColor, css, open_tab, wait }
import ./rules/driving { moves_in }
import ./rules/routes
import ./wording

pub const first_route = routes.shortest[0]

pub fn open_game() -> BrowserTab {
  tab = open_tab("/")
  tab.set_frame_rate(10)
  tab
}

// Presses the buttons for a route such as "Fe Rn".
pub fn steer(tab: BrowserTab, route: Str) {
  for move in moves_in(route) { tab.click(wording.name_of(move)) }
}

pub fn choose(tab: BrowserTab, village: Str) {
  tab.click("Villages")
  tab.click(css(".atlas b", text: village))
}

pub fn score(tab: BrowserTab) -> List<Text> { tab.texts(css(".score dd")) }
pub fn report(tab: BrowserTab) -> Text { tab.texts(css(".report")).join("") }
pub fn whereabouts(tab: BrowserTab) -> Text { tab.name_of(css(".action")) }

// Where a place on the map is, in pixels from the board's corner.
pub fn pixels_at(tab: BrowserTab, x: F64, y: F64) -> (F64, F64) {
  square = tab.bounding_box(css(".board")).width / 18.0
  ((x + 0.5) * square, (y + 0.5) * square)
}

pub fn point_to(tab: BrowserTab, x: F64, y: F64) {
  (across, down) = pixels_at(tab, x, y)
  tab.point_at(css(".action"), across, down)
}

// The color that one of the board's canvases has at a place on the map, or "" if it's clear there.
pub fn color_on(tab: BrowserTab, canvas: Str, x: F64, y: F64) -> Text {
  (across, down) = pixels_at(tab, x, y)
  TestColor { r, g, b, a } = tab.color_at(css(".board {canvas}"), across, down)
  if a == 0 { "" } else { "#{r.hex(2)}{g.hex(2)}{b.hex(2)}" }
}
