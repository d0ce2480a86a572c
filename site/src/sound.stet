// A few short tones, which only repeat what the screen shows.
import browser
import storage
import ./rules/round { Verdict }

pub type Cue = hold | let_go | verdict(Verdict)

// A test can't hear the browser, so it puts its own speaker here.
pub port Speaker {
  wake()
  start_tone(hertz: F64, delay: Duration)
}

live muted = storage.slot("which-shelves-will-meet.muted", false)
pub live is_on = not @muted.value

pub fn toggle() { @muted.set(not @muted.value) }

// A browser allows sound only after a click or a key press, so this is called from one.
pub fn wake() { Speaker.wake() }

// The pitches of each cue's notes, in hertz.
fn melody(cue: Cue) -> List<F64> {
  match cue {
    :hold => [587.0]
    :let_go => [392.0]
    :verdict(:spotted) => [587.0, 740.0, 880.0, 1175.0]
    :verdict(:fooled) => [294.0, 208.0]
    :verdict(:too_late) => [440.0, 311.0, 440.0, 311.0]
  }
}

pub fn play(cue: Cue) {
  if not @is_on { return }
  for i, hertz in melody(cue) { Speaker.start_tone(hertz, 90ms * i) }
}

var audio: AudioContext? = none

pub data BrowserSpeaker {}

pub BrowserSpeaker is Speaker {
  fn wake(self) {
    if sound.audio is none and window.supports("AudioContext") { sound.audio = AudioContext() }
  }

  fn start_tone(self, hertz: F64, delay: Duration) {
    context = sound.audio else return
    start = context.current_time + F64(delay.ms()) / 1000.0
    tone = OscillatorNode(context, frequency: hertz, type: :triangle)
    volume = GainNode(context)
    volume.gain.set_value_at_time(0.14, start)
    volume.gain.exponential_ramp_to_value_at_time(0.001, start + 0.3)
    tone.connect(volume)
    volume.connect(context.destination)
    tone.start(start)
    tone.stop(start + 0.3)
  }
}
