// What comes between the hand and the finger that obeys it.
import ./point { Point, reach }
import ./track { Track }

// At an interference of 40, the finger's motion is 40 parts its own to 60 parts the hand's, and the
// hand's part is turned by 40 degrees. It stops well short of 100, where no box would respond.
pub const most_interference = 80
pub type Interference = Int where 0 <= it <= most_interference

pub data Twist {
  delay_ticks: Size = 0,
  interference: Interference = 0,
  // A finger that bluffs goes back to its own routine when the hand rests. Without that, holding
  // still would give it away at any delay.
  bluffs: Bool = false,
}

// A hand that's still for this long is resting, and not just changing direction.
const resting_ticks = 15

// Attention is a percentage. It comes and goes gradually, since a jump would give the finger away.
const attention_gained = 4
const attention_lost = 2

// The mind of the obedient box.
pub type Follower {
  twist: Twist,
  turn_degrees: Int,
  // All of the hand's movement that has reached it so far.
  pub readonly heard: Track,
  still_ticks: Int = resting_ticks,
  attention: Int = 0,
}

pub fn Follower.new(twist: Twist, turns_clockwise: Bool) -> Follower {
  turn_degrees = if turns_clockwise { twist.interference } else { -twist.interference }
  Follower { twist, turn_degrees, heard: Track(Point {}) }
}

// Takes one tick, and returns where the finger goes. `own` is where it would go if left alone,
// which is what it does until the hand first moves.
pub fn Follower.follow(edit self, hand: Point, own: Point) -> Point {
  @still_ticks = if @heard.add(hand) { 0 } else { @still_ticks + 1 }
  has_lost_interest = @still_ticks >= resting_ticks and (@twist.bluffs or @heard.steps() == 0)
  change = if has_lost_interest { -attention_lost } else { attention_gained }
  @attention = (@attention + change).clamp(0, 100)

  obedience = F64(@attention * (100 - @twist.interference)) / 10_000.0
  blend(hand.turned(@turn_degrees), own, obedience)
}

// A plain average of two unrelated movements is smaller and slower than either, which would give
// the finger away. So the weights are scaled until their squares add up to one.
fn blend(hand: Point, own: Point, obedience: F64) -> Point {
  scale = obedience.hypot(1.0 - obedience)
  hand.times(obedience / scale).plus(own.times((1.0 - obedience) / scale)).limited_to(reach)
}
