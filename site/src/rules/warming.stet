// The warm-up, which fits the hand's reach and gathers the first movement for the boxes to copy.
import ./hand { Gesture, Hand }
import ./point { Point }
import ./sweeps { Sweeps }
import ./track { Progress, Recording, Track }

// The boxes start with three seconds of the player's movement.
const warm_up_ticks = 300

// To end part of the way through a sweep would leave the reach too narrow for it. So the warm-up
// goes on until the reach has stayed the same for this long.
const settling_ticks = 15

// A player may leave the warm-up waiting for hours. By this time any hand has stopped, so the rest
// of the wait isn't kept.
const longest_wait_ticks = 50

pub type WarmUp {
  track: Track,
  gestures: List<Gesture> = [],
  sweeps: Sweeps,
  ticks_to_settle: Int = 0,
  idle_ticks: Int = 0,
}

pub fn WarmUp.new() -> WarmUp { WarmUp { track: Track(Point {}), sweeps: Sweeps() } }

// Takes the hand just after `gesture` has moved it. If its reach doesn't suit this warm-up's
// sweeps, returns the hand that's to take its place.
pub fn WarmUp.watch(edit self, gesture: Gesture, hand: Hand) -> Hand? {
  _ = @track.add(hand.at)
  @ticks_to_settle = max(0, @ticks_to_settle - 1)
  @idle_ticks = if gesture == Gesture {} { @idle_ticks + 1 } else { 0 }
  if @idle_ticks > longest_wait_ticks { return none }

  @gestures.push(gesture)
  @sweeps.add(gesture.across, gesture.down)
  fitted = Hand(@sweeps.widest)
  if fitted.units_per_pixel == hand.units_per_pixel { none } else { @go_over_again(fitted) }
}

// Records the whole warm-up afresh, as if the hand had had the new reach from the start, and
// returns the hand as it would be by now.
fn WarmUp.go_over_again(edit self, take fitted: Hand) -> Hand {
  @track = Track(Point {})
  @ticks_to_settle = settling_ticks
  for gesture in @gestures {
    fitted.tick(gesture)
    _ = @track.add(fitted.at)
  }

  fitted
}

pub fn WarmUp.progress(self) -> Progress { @track.progress(warm_up_ticks) }

// This is none until the warm-up is over.
pub fn WarmUp.recording(self) -> Recording? {
  if @progress() == :enough and @ticks_to_settle == 0 { Recording.of(@track) } else { none }
}
