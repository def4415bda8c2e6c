import test_tabs { BrowserTab, becomes_true, css, wait }
import ./player { choose, first_route, open_game, report, score, steer, whereabouts }

with test_tabs

fn ask(tab: BrowserTab) -> Text {
  tab.press("h")
  expect becomes_true(2m, () => not report(tab).starts_with("Walking"))
  report(tab)
}

test "following the hints reaches the hill road at par" {
  tab = open_game()
  expect ask(tab) == "Drive the front carrier east. The hill road is 13 moves away."
  for _ in 0..13 {
    _ = ask(tab)
    tab.click(css(".hinted"))
    expect tab.count(css(".hinted")) == 0
  }

  expect score(tab) == ["13", "13", "13"] and tab.is_disabled("Hint")
}

test "a hint and a preview of the winning move change nothing, and record no score" {
  tab = open_game()
  steer(tab, "{try first_route.strip_suffix("Fs")} Fn")
  tab.press("z")
  before = whereabouts(tab)

  expect ask(tab) == "Drive the front carrier south. The hill road is 1 move away."
  tab.hover("Front south")
  tab.press("shift+down")
  wait(2s)
  expect whereabouts(tab) == before and score(tab) == ["12", "13", "–"]
  expect tab.is_enabled("Redo")

  tab.reload()
  expect score(tab) == ["0", "13", "–"]
}

test "a hint says when the position is hopeless" {
  tab = open_game()
  choose(tab, "Narrow Squeak")
  steer(tab, "Fe Fn Re Re Re Rn")
  expect ask(tab) == "There's no way through from here. Undo, or restart."
}

test "a move calls off a search that's under way" {
  tab = open_game()
  choose(tab, "Market Muddle")
  tab.click("Hint")
  expect report(tab) == "Walking the lanes with a tape measure…"
  steer(tab, "Fe")
  wait(10s)
  expect report(tab) == "" and tab.count(css(".hinted")) == 0
}

test "the longest search finds its route" {
  tab = open_game()
  choose(tab, "Market Muddle")
  expect ask(tab).ends_with("The hill road is 30 moves away.")
}
