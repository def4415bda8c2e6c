import random
import test_tabs { BrowserTab, css, wait }
import ./builder { open_saved }
import ./player { first_route, open_game, pixels_at, score }
import ./rules/building { mile }

port Ears {
  // Lets the page make sound from now on, as a finger's lift does.
  allow()
  forbid()
  finish_starting()

  // What has been heard since this was last asked.
  take_heard() -> List<Tone>
}

type Power = forbidden | allowed | starting | on

// Like Chromium, it holds tones while it's off, and only starts when the page next uses it.
shared type FakeBrowser { power: Power = :forbidden, held: List<Tone> = [] }

fn FakeBrowser.start(edit self) {
  if @power == :allowed { @power = :starting }
}

FakeBrowser is Speaker {
  fn is_on(self) -> Bool { @power == :on }
  fn switch_on(edit self) { @start() }

  fn play(edit self, tone: Tone) {
    @start()
    @held.push(tone)
  }
}

FakeBrowser is Ears {
  fn allow(edit self) {
    if @power == :forbidden { @power = :allowed }
  }

  fn forbid(edit self) { @power = :forbidden }

  fn finish_starting(edit self) {
    if @power == :starting { @power = :on }
  }

  fn take_heard(edit self) -> List<Tone> {
    if @power == :on { replace(edit @held, []) } else { [] }
  }
}

with test_tabs, Speaker, Ears = FakeBrowser {}

// Lets a little time pass, in which a speaker that's starting comes on after `lag`.
fn listen(lag: Duration = 30ms) -> List<Tone> {
  wait(lag)
  Ears.finish_starting()
  wait(80ms)
  Ears.take_heard()
}

// A sound is told by the volumes of its tones.
fn volumes_heard(lag: Duration = 30ms) -> List<F64> { listen(lag: lag).map(note => note.volume) }

// Drags a carrier along the mile, at about three squares a second.
fn drag(tab: BrowserTab, from: Int, to: Int) {
  (x, y) = pixels_at(tab, F64(from), 6.0)
  tab.finger_down(css(".action"), x, y)
  for column in from + 1..=to {
    wait(330ms)
    tab.finger_move(css(".action"), pixels_at(tab, F64(column), 6.0).0, y)
  }

  tab.finger_up()
  Ears.allow()
}

test "a first drag by touch is silent, and the next move makes one engine sound" {
  set_time_limit(120s)
  tab = open_saved(mile(), "Mile")
  drag(tab, 5, 15)
  wait(2s)
  expect volumes_heard() == []
  drag(tab, 15, 16)
  expect score(tab)[0] == "11" and volumes_heard() == [0.16]
  expect volumes_heard(lag: 2s) == []
}

type Act = drive | be_refused | allow | forbid

test "however the browser turns sound on and off, each is heard when it's due or never" {
  set_time_limit(120s)
  var dice = random.new(each(1, 2)), is_allowed = false, is_ahead = false
  tab = open_game()
  for _ in 0..40 {
    var due = List<F64>()
    match Act.all[dice.below(Act.all.size)] {
      :drive => {
        tab.press(if is_ahead { "left" } else { "right" })
        (due, is_ahead) = ([0.16], not is_ahead)
      }
      :be_refused => {
        tab.press("up")
        due = [0.03, 0.03]
      }
      :allow => {
        Ears.allow()
        is_allowed = true
      }
      :forbid => {
        Ears.forbid()
        is_allowed = false
      }
    }

    expect volumes_heard() == if is_allowed { due } else { [] }
  }
}

test "a sound that the speaker is too slow for is dropped" {
  tab = open_game()
  Ears.allow()
  tab.press("right")
  expect volumes_heard(lag: 600ms) == []
  tab.press("right")
  expect volumes_heard() == [0.16]
}

test "a delivery that's the first sound has its engine and its fanfare" {
  tab = open_game()
  tab.store(:local, "long-blade-journey/Little Budging", first_route[..first_route.size - 3])
  tab.reload()
  Ears.allow()
  tab.press("down")
  expect listen().map(note => note.from) == [70.0, 392.0, 494.0, 587.0, 784.0]
}

test "a knock isn't saved up while the board is out of sight" {
  tab = open_game()
  tab.store(:local, "long-blade-journey/Little Budging", "Fe Fe Fe Fs Fs Fs")
  tab.reload()
  Ears.allow()
  tab.press("down")
  Ears.finish_starting()
  way = each("staying", "the workshop", "another tab")
  if way == "the workshop" { tab.click("Workshop") }
  if way == "another tab" { tab.hide() }
  wait(2s)
  expect volumes_heard() == if way == "staying" { [0.16, 0.35] } else { [0.16] }

  if way == "the workshop" { tab.click("Back to play") }
  if way == "another tab" { tab.show() }
  wait(2s)
  expect volumes_heard() == []
}

test "sounds that were refused a moment ago don't join the first that's allowed" {
  tab = open_game()
  tab.set_frame_rate(60)
  for _ in 0..3 {
    tab.press("right")
    wait(40ms)
  }

  Ears.allow()
  tab.press("up")
  expect volumes_heard() == [0.03, 0.03] and volumes_heard(lag: 1s) == []
}
