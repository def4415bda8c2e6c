import test_tabs { BrowserTab, becomes_true, css, wait }
import ./builder { open_saved }
import ./player {
  choose, color_on, first_route, open_game, point_to, report, rig_place, score, steer,
}
import ./rules/building { open_field, plus, rig_at, wagon }

with test_tabs

fn ask(tab: BrowserTab) -> Text {
  tab.press("h")
  expect becomes_true(2m, () => not report(tab).starts_with("Walking"))
  report(tab)
}

test "following the hints reaches the hill road at par" {
  tab = open_game()
  expect ask(tab) == "Drive the front carrier east. The hill road is 13 moves away."
  for _ in 0..13 {
    _ = ask(tab)
    tab.click(css(".hinted"))
    expect tab.count(css(".hinted")) == 0
  }

  expect score(tab) == ["13", "13", "13"] and tab.is_disabled("Hint")
}

test "a hint and a preview of the winning move change nothing, and record no score" {
  tab = open_game()
  steer(tab, "{try first_route.strip_suffix("Fs")} Fn")
  tab.press("z")
  before = rig_place(tab)

  expect ask(tab) == "Drive the front carrier south. The hill road is 1 move away."
  tab.hover("Front south")
  tab.press("shift+down")
  wait(2s)
  expect rig_place(tab) == before and score(tab) == ["12", "13", "–"]
  expect tab.is_enabled("Redo")

  tab.reload()
  expect rig_place(tab) == before and score(tab) == ["12", "13", "–"]
}

test "a hint says when the position is hopeless" {
  tab = open_game()
  choose(tab, "Narrow Squeak")
  steer(tab, "Fe Fn Re Re Re Rn")
  expect ask(tab) == "There's no way through from here. Undo, or restart."
}

test "a move calls off a search that's under way" {
  tab = open_game()
  choose(tab, "Market Muddle")
  tab.click("Hint")
  expect report(tab) == "Walking the lanes with a tape measure…"
  steer(tab, "Fe")
  wait(10s)
  expect report(tab) == "" and tab.count(css(".hinted")) == 0
}

test "the longest search finds its route" {
  tab = open_game()
  choose(tab, "Market Muddle")
  expect ask(tab).ends_with("The hill road is 30 moves away.")
}

// The ways to preview the front carrier's move west, with the rig on the first village's top lane.
type Aiming = shift_key | over_button | over_arrow

fn look_west(tab: BrowserTab, aiming: Aiming, front: F64) {
  match aiming {
    :shift_key => tab.press("shift+left")
    :over_button => tab.hover("Front west")
    :over_arrow => point_to(tab, front - 0.8, 4.0)
  }
}

type Input = shortcut | enter | click | tap

fn ask_for(tab: BrowserTab, input: Input, button: Str, key: Str) {
  match input {
    :shortcut => tab.press(key)
    :enter => tab.press_in(button, "enter")
    :click => tab.click(button)
    :tap => tab.tap(button)
  }
}

test "whatever was being previewed, the board shows the hint or the refusal that's reported" {
  set_time_limit(120s)
  aiming = each(Aiming.shift_key, :over_button, :over_arrow)
  tab = open_game()
  var unseen = List<Text>()
  for input in Input.all {
    look_west(tab, aiming, 6.0)
    ask_for(tab, input, "Hint", "h")
    wait(1s)
    expect report(tab).starts_with("Drive the front carrier east.")
    if color_on(tab, ".action", 8.8, 4.0) != "#ffffff" { unseen.push("hint by {input.name}") }

    for _ in 0..3 { tab.press("right") }
    look_west(tab, aiming, 9.0)
    ask_for(tab, input, "Front east", "right")
    wait(2s)
    expect report(tab) == "The tip would hit a house."
    if color_on(tab, ".action", 11.5, 4.0) != "#e0231b" { unseen.push("refusal by {input.name}") }
    tab.press("r")
  }

  expect unseen == []
}

test "a hint gives up at the same limit as Check, and says so" {
  set_time_limit(5m)
  wagons = [3, 5, 7, 9].map(column => wagon(column, 3))
  tab = open_saved(plus(open_field(), wagons + [rig_at(14, 1, :east)]), "Hayfield")
  steer(tab, "Fw ".repeat(13) + "Rs ".repeat(7))
  expect ask(tab) == "The hint gave up after 50,000 positions. There may still be a way through."
  expect score(tab) == ["20", "1", "–"] and tab.count(css(".hinted")) == 0
}
