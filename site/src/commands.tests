import test_tabs { BrowserTab, wait }
import ./player { open_game, report, rig_place, score, steer }

with test_tabs

fn game_in(tab: BrowserTab) -> Text { "{score(tab)[0]} {rig_place(tab)} {report(tab)}" }

test "letting go of a modifier never turns a held key into another command" {
  set_time_limit(120s)
  tab = open_game()

  // From here, every key has something to do or to say.
  steer(tab, "Fe Fe Fe")
  tab.press("z")

  var culprits = List<Text>()
  for modifier in ["shift", "alt"] {
    for key in ["up", "right", "down", "left", "w", "a", "s", "d", "z", "y", "r", "h"] {
      tab.key_down(modifier)
      tab.key_down(key)
      wait(500ms)
      before = game_in(tab)
      tab.key_up(modifier)
      tab.key_repeat(key)
      tab.key_up(key)
      if game_in(tab) != before { culprits.push("{modifier}+{key}") }
    }
  }

  expect culprits == []
}

test "a held redo doesn't turn into an undo" {
  tab = open_game()
  steer(tab, "Fe")
  tab.press("z")
  for key in ["ctrl", "shift", "z"] { tab.key_down(key) }
  wait(2s)
  tab.key_up("shift")
  tab.key_repeat("z")
  expect score(tab)[0] == "1"
}
