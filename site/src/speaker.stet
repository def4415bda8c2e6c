// The browser's sound, behind a port so that tests can stand in for it.
import browser

pub type Wave = sine | square | sawtooth | triangle

// It slides from one pitch to another as it fades.
pub data Tone { wave: Wave, from: F64, to: F64, seconds: F64, volume: F64, delay: F64 = 0.0 }

// A browser keeps its speaker off until a click, a key press or a finger's lift, and may turn it
// off again, as for a phone call.
pub port Speaker {
  is_on() -> Bool

  // Asks for it to come on, which takes a moment if the browser allows it at all.
  switch_on()

  // If the speaker is off, the browser holds the tone until it's on.
  play(tone: Tone)
}

pub data BrowserSpeaker {}

// This is made for the first sound.
var audio: AudioContext? = none

fn audio_context() -> AudioContext? {
  if @audio is none and window.supports("AudioContext") { @audio = AudioContext() }
  @audio
}

action resume() {
  restart if running

  context = audio_context() else return

  // If the browser refuses, the speaker stays off, and the sound is dropped like any other.
  await context.resume() catch _ {}
}

// The tones that may still be sounding end here, so that they can be cut off together.
var output: GainNode? = none

fn output_of(context: AudioContext) -> GainNode {
  if @output is some(node) { return node }
  node = GainNode(context)
  node.connect(context.destination)
  @output = node
  node
}

// The browser would play the rest of an interrupted tone once the speaker was on again.
task cut_off_when_interrupted {
  run while @audio is not none

  context = @audio else return
  loop {
    _ = await context.next_statechange()
    if context.state != :running and @output.take() is some(node) { node.disconnect() }
  }
}

pub BrowserSpeaker is Speaker {
  fn is_on(self) -> Bool { audio_context()?.state == AudioContextState.running }

  fn switch_on(self) { resume() }

  fn play(self, tone: Tone) {
    context = audio_context() else return
    start = context.current_time + tone.delay
    oscillator = OscillatorNode(context, type: type_of(tone.wave))
    oscillator.frequency.set_value_at_time(tone.from, start)
    oscillator.frequency.exponential_ramp_to_value_at_time(tone.to, start + tone.seconds)

    fader = GainNode(context)
    fader.gain.set_value_at_time(tone.volume, start)
    fader.gain.exponential_ramp_to_value_at_time(0.001, start + tone.seconds)
    oscillator.connect(fader)
    fader.connect(output_of(context))
    oscillator.start(start)
    oscillator.stop(start + tone.seconds)
  }
}

table type_of(wave: Wave) -> OscillatorType {
  :sine     => :sine
  :square   => :square
  :sawtooth => :sawtooth
  :triangle => :triangle
}
