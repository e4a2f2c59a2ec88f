// Web Audio, behind a port so that a test can listen to it.
import browser

pub port Speaker {
  play(pitch: F64, after_ms: Int, ms: Int)
}

// A browser allows sound only after a click or a key press, so the context is made for the first
// note.
var audio: AudioContext? = none

fn audio_context() -> AudioContext? {
  if @audio is none and window.supports("AudioContext") { @audio = AudioContext() }
  @audio
}

pub data BrowserSpeaker {}

pub BrowserSpeaker is Speaker {
  fn play(self, pitch: F64, after_ms: Int, ms: Int) {
    context = audio_context() else return

    start = context.current_time + F64(after_ms) / 1_000.0
    end = start + F64(ms) / 1_000.0
    tone = OscillatorNode(context, frequency: pitch, type: :triangle)
    volume = GainNode(context)
    volume.gain.set_value_at_time(0.12, start)
    volume.gain.exponential_ramp_to_value_at_time(0.001, end)
    tone.connect(volume)
    volume.connect(context.destination)
    tone.start(start)
    tone.stop(end)
  }
}
