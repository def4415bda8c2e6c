import test_tabs { BrowserTab, TestColor, css, open_tab, wait }

with test_tabs

// The color that a canvas has at a place on the map.
fn color_on(tab: BrowserTab, canvas: Str, x: F64, y: F64) -> TestColor {
  square = tab.bounding_box(css(canvas)).width / 18.0
  tab.color_at(css(canvas), (x + 0.5) * square, (y + 0.5) * square)
}

test "the first village is painted as its map says" {
  tab = open_tab("/")
  wait(100ms)
  expect color_on(tab, ".board .scenery", 8.0, 5.0) == TestColor { r: 255, g: 253, b: 244, a: 255 }
  expect color_on(tab, ".board .scenery", 8.0, 5.5) == TestColor { r: 236, g: 220, b: 176, a: 255 }
}
