import ../sound { Speaker }

// With this, a test can list the tones that were started, and doesn't need Chromium for them.
pub data FakeSpeaker {}

pub FakeSpeaker is Speaker {
  fn wake(self) {}
  fn start_tone(self, _hertz: F64, _delay: Duration) {}
}
