// The state of the page, and the clock that drives it.
import ./controls
import ./rules/track { tick_ms }

// A hidden tab gets no frames, so a longer gap than this is taken as a pause.
const longest_frame_ms = 125.0

pub var ticks = 0

task run_clock {
  var last_frame = await Window.next_frame(), unspent_ms = 0.0
  loop {
    now = await Window.next_frame()
    unspent_ms += min(now - last_frame, longest_frame_ms)
    last_frame = now
    while unspent_ms >= F64(tick_ms) {
      unspent_ms -= F64(tick_ms)
      tick()
    }
  }
}

fn tick() {
  controls.tick()
  @ticks += 1
}
