// With the real speaker, a test would have to run in Chromium.
pub data SilentSpeaker {}

pub SilentSpeaker is Speaker {
  fn play(self, _pitch: F64, _after_ms: Int, _ms: Int) {}
}
