import test_tabs { BrowserTab, css, wait }
import ./builder { open_saved }
import ./player { pixels_at, score }
import ./rules/building { mile }

port Ears {
  // Lets the page make sound from now on, as a finger's lift does.
  allow()

  // What has been heard since this was last asked.
  take_heard() -> List<Tone>
}

// Like Chromium, it holds tones while it's off, and only comes on when the page next uses it.
shared type FakeBrowser { is_allowed: Bool = false, held: List<Tone> = [], heard: List<Tone> = [] }

FakeBrowser is Speaker {
  fn play(edit self, tone: Tone) {
    @held.push(tone)
    if @is_allowed { @heard.append(replace(edit @held, [])) }
  }
}

FakeBrowser is Ears {
  fn allow(edit self) { @is_allowed = true }
  fn take_heard(edit self) -> List<Tone> { replace(edit @heard, []) }
}

with test_tabs, Speaker, Ears = FakeBrowser {}

// Drags a carrier along the mile, at about three squares a second.
fn drag(tab: BrowserTab, from: Int, to: Int) {
  (x, y) = pixels_at(tab, F64(from - 1), 5.0)
  tab.finger_down(css(".action"), x, y)
  for column in from + 1..=to {
    wait(330ms)
    tab.finger_move(css(".action"), pixels_at(tab, F64(column - 1), 5.0).0, y)
  }

  tab.finger_up()
  Ears.allow()
}

test "a first drag by touch is silent, and the next move makes one engine sound" {
  set_time_limit(120s)
  tab = open_saved(mile(), "Mile")
  drag(tab, 5, 15)
  wait(2s)
  expect Ears.take_heard() == []
  drag(tab, 15, 16)
  wait(2s)
  expect score(tab)[0] == "11" and Ears.take_heard().map(note => note.volume) == [0.16]
}
