// Small noises for a pick. They're never made during a round, where they could be a clue.
import storage
import ./speaker { Speaker }

live setting = storage.slot("did-you-do-that-is-muted", false)
pub live is_muted = @setting.value

pub fn toggle() { @setting.set(not @is_muted) }

pub fn chime() {
  for i, pitch in [523.0, 659.0, 784.0] { play(pitch, after_ms: 70 * i, ms: 350) }
}

pub fn groan() {
  for i, pitch in [233.0, 185.0] { play(pitch, after_ms: 140 * i, ms: 300) }
}

pub fn clack(after_ms: Int) {
  play(1_900.0, after_ms, ms: 20)
  play(170.0, after_ms, ms: 70)
}

fn play(pitch: F64, after_ms: Int, ms: Int) {
  if not @is_muted { Speaker.play(pitch, after_ms, ms) }
}
