// Small sounds, made from plain tones.
import storage
import ./rules/props { Prop }
import ./speaker { Speaker, Tone, Wave }

live muted = storage.slot("long-blade-muted", false)
pub live is_muted = @muted.value

pub fn toggle() { @muted.set(not @is_muted) }

// A quick drag makes several moves at once, whose tones would add up to a roar.
pub action engine() {
  skip if running

  play([tone(:triangle, 70.0, 105.0, 0.22, volume: 0.16)])
  _ = await Window.next_frame()
}

pub fn horn() {
  play([233.0, 294.0].map(pitch => tone(:square, pitch, pitch, 0.2, volume: 0.03)))
}

pub fn knock(prop: Prop) {
  play([
    match prop {
      :wagon(_) => tone(:triangle, 190.0, 55.0, 0.18, volume: 0.35)
      :gate(_, _) => tone(:sawtooth, 310.0, 520.0, 0.28, volume: 0.035)
      :signpost(_, _, _) => tone(:sine, 1320.0, 1320.0, 0.45, volume: 0.12)
    },
  ])
}

pub fn fanfare() {
  // The last move's engine is due at the same time, and may not have been played yet.
  var notes = copy @unplayed
  for beat, pitch in [392.0, 494.0, 587.0, 784.0] {
    notes.push(tone(:triangle, pitch, pitch, 0.5, volume: 0.16, delay: 0.3 + 0.11 * F64(beat)))
  }

  play(notes)
}

fn tone(wave: Wave, from: F64, to: F64, seconds: F64, volume: F64, delay: F64 = 0.0) -> Tone {
  Tone { wave, from, to, seconds, volume, delay }
}

// The speaker takes a moment to come on. A sound can wait this long for it and still be in time.
const longest_wait = 250ms

// The sound that the speaker isn't on for yet. A newer one takes its place, so they can't pile up.
var unplayed: List<Tone> = []

action play(tones: List<Tone>) {
  restart if running

  @unplayed = []
  if @is_muted or play_if_on(tones) { return }
  Speaker.switch_on()
  @unplayed = tones
  asked = Clock.monotonic()
  loop {
    await sleep(10ms)
    if Clock.monotonic() - asked > longest_wait or @is_muted or play_if_on(tones) { break }
  }

  @unplayed = []
}

fn play_if_on(tones: [Tone]) -> Bool {
  // The browser is never handed a tone that it would hold back.
  claim before Speaker.play(_) { last Speaker.is_on returned true }

  if not Speaker.is_on() { return false }
  for note in tones { Speaker.play(note) }
  true
}
