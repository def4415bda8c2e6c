// What a player does and sees in the workshop, for the page tests. Columns and rows count from 1.
import test_tabs { BrowserTab, becomes_true, css }
import ./player { open_game, pixels_at, report }
import ./rules/plan { Plan }
import ./rules/plan_text

pub fn open_workshop() -> BrowserTab {
  tab = open_game()
  tab.click("Workshop")
  tab
}

// Opens the workshop with this as the draft that was kept.
pub fn open_draft(plan: Plan) -> BrowserTab {
  tab = open_game()
  tab.store(:local, "long-blade-draft", plan_text.write(plan))
  tab.reload()
  tab.click("Workshop")
  tab
}

pub fn begin(tab: BrowserTab, beginning: Str) {
  tab.click("New draft")
  tab.click(css(".atlas b", text: beginning))
}

pub fn check(tab: BrowserTab) -> Text {
  tab.click("Check")
  expect becomes_true(1s, () => report(tab) != "Checking…")
  report(tab)
}

pub fn point_at(tab: BrowserTab, column: Int, row: Int) {
  (across, down) = pixels_at(tab, F64(column - 1), F64(row - 1))
  tab.point_at(css(".sheet"), across, down)
}

pub fn click_on(tab: BrowserTab, column: Int, row: Int) {
  point_at(tab, column, row)
  tab.pointer_down()
  tab.pointer_up()
}

// Chooses a tool, and drags it through some squares. With just one, that's a click.
pub fn stroke(tab: BrowserTab, tool: Str, squares: [(Int, Int)]) {
  tab.click(tool)
  for index, (column, row) in squares {
    point_at(tab, column, row)
    if index == 0 { tab.pointer_down() }
  }

  tab.pointer_up()
}

// The draft, as the browser has saved it.
pub fn draft_in(tab: BrowserTab) -> Plan? {
  plan_text.read(try tab.stored(:local, "long-blade-draft"))
}

pub fn build_mile(tab: BrowserTab) {
  stroke(tab, "Lane", [(1, 6), (18, 6)])
  stroke(tab, "Rig", [(2, 6), (5, 6)])
  stroke(tab, "Hill road", [(18, 6)])
}
