// A few short tones, which only repeat what the screen shows.
import browser
import storage

pub type Cue = hold | let_go | spotted | fooled | too_late

live muted = storage.slot("which-shelves-will-meet.muted", false)
pub live is_on = not @muted.value

var audio: AudioContext? = none

pub fn toggle() { @muted.set(not @muted.value) }

// A browser allows sound only after a click or a key press, so this is called from one.
pub fn wake() {
  if @audio is none and window.supports("AudioContext") { @audio = AudioContext() }
}

// The pitches of each cue's notes, in hertz.
fn melody(cue: Cue) -> List<F64> {
  match cue {
    :hold => [587.0]
    :let_go => [392.0]
    :spotted => [587.0, 740.0, 880.0, 1175.0]
    :fooled => [294.0, 208.0]
    :too_late => [440.0, 311.0, 440.0, 311.0]
  }
}

pub fn play(cue: Cue) {
  context = @audio else return
  if not @is_on { return }
  for i, frequency in melody(cue) {
    start = context.current_time + 0.09 * F64(i)
    tone = OscillatorNode(context, frequency: frequency, type: :triangle)
    volume = GainNode(context)
    volume.gain.set_value_at_time(0.14, start)
    volume.gain.exponential_ramp_to_value_at_time(0.001, start + 0.3)
    tone.connect(volume)
    volume.connect(context.destination)
    tone.start(start)
    tone.stop(start + 0.3)
  }
}
