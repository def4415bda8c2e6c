// Small sounds, made from plain tones.
import browser
import storage
import ./rules/props { Prop }

live muted = storage.slot("long-blade-muted", false)
pub live is_muted = @muted.value

// A browser allows sound only after a click or a key press, so this is made for the first tone.
var audio: AudioContext? = none

pub fn toggle() { @muted.set(not @is_muted) }

// A quick drag makes several moves at once, whose tones would add up to a roar.
pub action engine() {
  skip if running

  tone(:triangle, 70.0, 105.0, 0.22, volume: 0.16)
  _ = await Window.next_frame()
}

pub fn horn() {
  for pitch in [233.0, 294.0] { tone(:square, pitch, pitch, 0.2, volume: 0.03) }
}

pub fn knock(prop: Prop) {
  match prop {
    :wagon(_) => tone(:triangle, 190.0, 55.0, 0.18, volume: 0.35)
    :gate(_, _) => tone(:sawtooth, 310.0, 520.0, 0.28, volume: 0.035)
    :signpost(_, _, _) => tone(:sine, 1320.0, 1320.0, 0.45, volume: 0.12)
  }
}

pub fn fanfare() {
  for beat, pitch in [392.0, 494.0, 587.0, 784.0] {
    tone(:triangle, pitch, pitch, 0.5, volume: 0.16, delay: 0.3 + 0.11 * F64(beat))
  }
}

// A tone that slides from one pitch to another as it fades.
fn tone(
  wave: OscillatorType,
  from: F64,
  to: F64,
  seconds: F64,
  volume: F64 = 0.1,
  delay: F64 = 0.0,
) {
  if @is_muted { return }
  if @audio is none and window.supports("AudioContext") { @audio = AudioContext() }
  context = @audio else return
  start = context.current_time + delay
  oscillator = OscillatorNode(context, type: wave)
  oscillator.frequency.set_value_at_time(from, start)
  oscillator.frequency.exponential_ramp_to_value_at_time(to, start + seconds)

  fader = GainNode(context)
  fader.gain.set_value_at_time(volume, start)
  fader.gain.exponential_ramp_to_value_at_time(0.001, start + seconds)
  oscillator.connect(fader)
  fader.connect(context.destination)
  oscillator.start(start)
  oscillator.stop(start + seconds)
}
