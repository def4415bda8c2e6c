import test_tabs { BrowserTab, css }
import ./builder { draft_in, open_workshop }
import ./rules/building { at, mile, painted, plus, wagon }
import ./rules/plan { Piece, Plan }

with test_tabs

// Presses keys such as "right*3 space".
fn type_keys(tab: BrowserTab, keys: Str) {
  for word in keys.words() {
    (key, times) = word.cut('*')
    for _ in 0..(times?.to_int() else 1) { tab.press(key) }
  }
}

fn cursor_square(tab: BrowserTab) -> Text { tab.texts(css(".whereabouts")).join("") }

test "a village can be built by the keyboard alone, where a held key makes one stroke" {
  tab = open_workshop()
  type_keys(tab, "left*10")
  expect cursor_square(tab) == "Column 1, row 6: grass"
  tab.key_down("space")
  tab.key_repeat("space")
  type_keys(tab, "right*17")
  tab.key_up("space")
  type_keys(tab, "z")
  expect draft_in(tab) == Plan()

  type_keys(tab, "y h enter r left*16 space right space")
  expect draft_in(tab) == mile() and cursor_square(tab) == "Column 3, row 6: lane, rig facing east"

  type_keys(tab, "right*7 w space up g space escape s space down right space t space*3")
  signpost = Piece.prop(:signpost(at(10, 5), at(11, 6), :north))
  expect draft_in(tab) == plus(mile(), [wagon(10, 6), signpost])
  expect cursor_square(tab) == "Column 11, row 6: lane, signed north"

  type_keys(tab, "x space left space 6 up*7 space")
  expect draft_in(tab) == painted(mile(), at(10, 1), :tree)
}

test "a stroke ends when the board loses the focus" {
  tab = open_workshop()
  type_keys(tab, "left")
  tab.key_down("enter")
  tab.focus("Pond")
  tab.key_up("enter")
  type_keys(tab, "right*3")
  expect draft_in(tab) == painted(Plan(), at(8, 6), :lane)
}
