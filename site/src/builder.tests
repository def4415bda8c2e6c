// What a player does and sees in the workshop, for the page tests. Columns and rows count from 1.
import test_tabs { BrowserTab, becomes_true, css }
import ./player { open_game, point_to, report }
import ./rules/building { at, mile, painted }
import ./rules/invitation { Invitation }
import ./rules/own { Name, OwnVillage }
import ./rules/plan { Plan }
import ./rules/plan_text

pub fn open_workshop() -> BrowserTab {
  tab = open_game()
  tab.click("Workshop")
  tab
}

// Opens the workshop with this as the draft that was kept.
pub fn open_draft(plan: Plan) -> BrowserTab {
  tab = open_game()
  tab.store(:local, "long-blade-draft", plan_text.write(plan))
  tab.reload()
  tab.click("Workshop")
  tab
}

pub fn begin(tab: BrowserTab, beginning: Str) {
  tab.click("New draft")
  tab.click(css(".atlas b", text: beginning))
}

pub fn check(tab: BrowserTab) -> Text {
  tab.click("Check")
  settle(tab)
  report(tab)
}

pub fn try_it(tab: BrowserTab) {
  tab.click("Try it")
  settle(tab)
}

pub fn click_on(tab: BrowserTab, column: Int, row: Int) {
  point_to(tab, F64(column), F64(row))
  tab.pointer_down()
  tab.pointer_up()
}

// Chooses a tool, and drags it through some squares. With just one, that's a click.
pub fn stroke(tab: BrowserTab, tool: Str, squares: [(Int, Int)]) {
  tab.click(tool)
  for index, (column, row) in squares {
    point_to(tab, F64(column), F64(row))
    if index == 0 { tab.pointer_down() }
  }

  tab.pointer_up()
}

// The draft, as the browser has saved it.
pub fn draft_in(tab: BrowserTab) -> Plan? {
  plan_text.read(try tab.stored(:local, "long-blade-draft"))
}

pub fn build_mile(tab: BrowserTab) {
  stroke(tab, "Lane", [(1, 6), (18, 6)])
  stroke(tab, "Rig", [(2, 6), (5, 6)])
  stroke(tab, "Hill road", [(18, 6)])
}

// Checks the draft, and saves it.
pub fn save_as(tab: BrowserTab, name: Str) {
  _ = check(tab)
  tab.type("Name", name)
  tab.click("Save")
}

// Opens the game with one village of the player's, which has just been saved.
pub fn open_saved(plan: Plan, name: Str) -> BrowserTab {
  tab = open_draft(plan)
  save_as(tab, name)
  tab
}

// Saves a village with the mile's par, as another tab would. Its place is its id too.
pub fn store_village(tab: BrowserTab, name: Name, plan: Plan, place: Int, is_heard: Bool = true) {
  text = OwnVillage { id: "", name, plan, noted_par: 13, place }.write()
  tab.store(:local, "long-blade-village/{place}", text, is_heard: is_heard)
}

// They're "Pond 0" to "Pond 49", and each is the mile with a pond on another square.
pub fn store_fifty_villages(tab: BrowserTab, is_heard: Bool = true) {
  for place in 0..50 {
    plan = painted(mile(), at(1 + place % 18, 1 + place / 18), :pond)
    store_village(tab, "Pond {place}", plan, place, is_heard: is_heard)
  }
}

pub fn link_to(name: Name, plan: Plan) -> Text { "/#{Invitation { name, plan }.write()}" }

// A visit alone would only change the address of the page that's open.
pub fn load_afresh(tab: BrowserTab, address: Str) {
  tab.visit("/?elsewhere")
  tab.visit(address)
}

// Waits for any check that's under way.
pub fn settle(tab: BrowserTab) {
  expect becomes_true(1s, () => not report(tab).starts_with("Checking…"))
}

pub fn reload(tab: BrowserTab) {
  tab.reload()
  settle(tab)
}

// Chooses one of the player's villages, counting from 1.
pub fn choose_own(tab: BrowserTab, place: Int) {
  tab.click("Villages")
  tab.click(css(".yours li:nth-child({place}) b"))
  settle(tab)
}

pub fn delete_own(tab: BrowserTab, name: Str) {
  tab.click("Villages")
  tab.click("Delete {name}")
  tab.click("Delete")
  tab.click("Close")
}

pub fn own_names(tab: BrowserTab) -> List<Text> {
  tab.click("Villages")
  names = tab.texts(css(".yours b"))
  tab.click("Close")
  names
}

pub fn title(tab: BrowserTab) -> Text { tab.texts(css(".briefing h2")).join("") }
pub fn notice(tab: BrowserTab) -> Text { tab.texts(css(".toast")).join("") }

// Where the browser has the player's villages.
pub fn village_keys(tab: BrowserTab) -> List<Text> {
  tab.stored_keys(:local).filter(key => key.starts_with("long-blade-village/"))
}

pub fn everything_kept(tab: BrowserTab) -> Text {
  tab.stored_keys(:local).map(key => "{key}={tab.stored(:local, key) else ""}").join("\n")
}
