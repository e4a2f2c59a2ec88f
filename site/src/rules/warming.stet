// The warm-up, which gathers the first movement for the boxes to copy.
import ./hand { Gesture, Hand }
import ./point { Point }
import ./track { Progress, Recording, Track }

// The boxes start with three seconds of the player's movement.
const warm_up_ticks = 300

pub type WarmUp { pub readonly hand: Hand, track: Track }

pub fn WarmUp.new() -> WarmUp { WarmUp { hand: Hand(), track: Track(Point {}) } }

pub fn WarmUp.tick(edit self, gesture: Gesture) {
  @hand.tick(gesture)
  _ = @track.add(@hand.at)
}

pub fn WarmUp.progress(self) -> Progress { @track.progress(warm_up_ticks) }

// This is none until the warm-up is over.
pub fn WarmUp.recording(self) -> Recording? {
  if @progress() == :enough { Recording.of(@track) } else { none }
}
