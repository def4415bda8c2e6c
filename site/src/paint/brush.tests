import test_tabs { BrowserTab, css, open_blank_tab, wait }

with test_tabs

// Whether a canvas has one pixel for each of the screen's, across and down, give or take rounding.
fn fits_its_box(tab: BrowserTab, canvas: Str, pixel_ratio: F64) -> Bool {
  box = tab.bounding_box(css(canvas))
  [("width", "300", box.width), ("height", "150", box.height)].all(((side, unset, length)) => {
    pixels = (tab.attribute(css(canvas), side) else unset).to_float()
    pixels is some(count) and (count - length * pixel_ratio).abs() <= pixel_ratio
  })
}

// The board or a small map passes through 300 pixels on each of these, which is a new canvas's
// width.
test "as the window's width changes, each canvas is the size of its box" {
  set_time_limit(120s)
  var misfits = List<Text>()
  tab = open_blank_tab()
  tab.set_frame_rate(10)
  for (middle, pixel_ratio) in [(316, 1.0), (420, 2.0), (320, 3.0)] {
    for width in middle - 4..=middle + 4 by 2 {
      tab.resize(width, 700, pixel_ratio: pixel_ratio)
      tab.visit("/")
      tab.click("Villages")
      wait(200ms)
      for canvas in [".board .scenery", ".board .action", ".atlas li:first-child canvas"] {
        if not fits_its_box(tab, canvas, pixel_ratio) { misfits.push("{canvas} at {width}") }
      }
    }
  }

  expect misfits == []
}
