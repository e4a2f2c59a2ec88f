// What comes between the hand and the finger that obeys it.
import ./point { Point, reach }
import ./track { Track, least_step, tick_ms }

// At an interference of 40, the finger's motion is 40 parts its own to 60 parts the hand's, and the
// hand's part is turned by 40 degrees. It stops well short of 100, where no box would respond.
pub const most_interference = 80
pub type Interference = Int where 0 <= it <= most_interference

pub data Twist {
  delay_ticks: Size = 0,
  interference: Interference = 0,
  // A finger that bluffs goes back to its own routine when the hand rests. Without that, it would
  // stop for as long as the hand did, which is plain to see at any delay.
  bluffs: Bool = false,
}

// A hand that's still for this long is resting, and not just changing direction.
const resting_ticks = 15

// Attention is a percentage. It comes and goes gradually, since a jump would give the finger away.
const attention_gained = 4
const attention_lost = 2

// The mind of the obedient box.
pub type Follower {
  pub readonly twist: Twist,
  turn_degrees: Int,
  // All of the hand's movement that has reached it so far.
  pub readonly heard: Track,
  still_ticks: Int = resting_ticks,
  pub readonly attention: Int = 0,
}
  claim @turn_degrees.abs() == @twist.interference and 0 <= @attention <= 100
  // It pays no attention until the hand first moves, and some for as long as the hand goes on.
  claim if @heard.steps() == 0 { @attention == 0 and @still_ticks >= resting_ticks }
  claim if @still_ticks < resting_ticks { @attention > 0 }

pub fn Follower.new(twist: Twist, turns_clockwise: Bool) -> Follower {
  turn_degrees = if turns_clockwise { twist.interference } else { -twist.interference }
  Follower { twist, turn_degrees, heard: Track(Point {}) }
}

// Takes one tick, with the hand's position as it comes out of the delay.
pub fn Follower.hear(edit self, hand: Point) {
  spec has_moved = hand.is_away_from(old @heard.end(), least_step)
  claim @twist == old @twist and @turn_degrees == old @turn_degrees
  claim @heard.points == if has_moved { old @heard.points + [hand] } else { old @heard.points }
  claim @heard.last_seen == hand
  claim @heard.travel
    == old @heard.travel + (if has_moved { hand.units_to(old @heard.last_seen) } else { 0 })
  claim @still_ticks == if has_moved { 0 } else { old @still_ticks + 1 }
  claim if has_moved { @attention == min(100, old @attention + 4) }

  // It drifts off only if it bluffs, and only once the hand has been still for 0.15 seconds.
  claim if @attention < old @attention { @twist.bluffs and @still_ticks * tick_ms >= 150 }
  claim if @twist.bluffs and @still_ticks * tick_ms >= 150 {
    @attention == max(0, old @attention - 2)
  }

  @still_ticks = if @heard.add(hand) { 0 } else { @still_ticks + 1 }
  has_lost_interest = @still_ticks >= resting_ticks and (@twist.bluffs or @heard.steps() == 0)
  change = if has_lost_interest { -attention_lost } else { attention_gained }
  @attention = (@attention + change).clamp(0, 100)
}

// Where the finger goes. `own` is where it would go if left alone, which is what it does until the
// hand first moves.
pub fn Follower.finger(self, hand: Point, own: Point) -> Point {
  obedience = F64(@attention * (100 - @twist.interference)) / 10_000.0
  blend(hand.turned(@turn_degrees), own, obedience)
}

// A plain average of two unrelated movements is smaller and slower than either, which would give
// the finger away. So the weights are scaled until their squares add up to one.
fn blend(hand: Point, own: Point, obedience: F64) -> Point {
  scale = obedience.hypot(1.0 - obedience)
  hand.times(obedience / scale).plus(own.times((1.0 - obedience) / scale)).limited_to(reach)
}
