// What comes between the hand and the finger that obeys it.
import ./point { Point, reach }
import ./track { Track, least_step }

// At an interference of 40, the finger's motion is 40 parts its own to 60 parts the hand's, and the
// hand's part is turned by 40 degrees. It stops well short of 100, where no box would respond.
pub const most_interference = 80
pub type Interference = Int where 0 <= it <= most_interference

pub data Twist {
  delay_ticks: Size = 0,
  interference: Interference = 0,
  // A finger that bluffs goes back to its own routine when the hand rests. Without that, it would
  // stop for as long as the hand did, which is plain to see at any delay.
  bluffs: Bool = false,
}

fn Twist.sees_rests_coming(self) -> Bool { @bluffs and @delay_ticks > 0 }

// A hand that's still for this long is resting, and not just changing direction.
const resting_ticks = 15

// A box that sees a rest coming gives up this much of the movement before it, at most. If it gave
// up a longer way, it could miss the whole of a quick flick.
const glide_ticks = 10
const glide_length = 2 * least_step

// Attention is a percentage. It comes and goes gradually, since a jump would give the finger away.
const attention_gained = 4
const attention_lost = 2

// The mind of the obedient box.
pub type Follower {
  pub readonly twist: Twist,
  turn_degrees: Int,
  // All of the hand's movement that has reached it so far.
  pub readonly heard: Track,
  still_ticks: Int = resting_ticks,
  pub readonly attention: Int = 0,
}
  claim @turn_degrees.abs() == @twist.interference and 0 <= @attention <= 100 and @still_ticks >= 0
  // It pays no attention until the hand first moves, and some for as long as the hand goes on,
  // unless it can see a rest coming.
  claim if @heard.steps() == 0 { @attention == 0 and @still_ticks >= resting_ticks }
  claim if @still_ticks < resting_ticks and not @twist.sees_rests_coming() { @attention > 0 }

pub fn Follower.new(twist: Twist, turns_clockwise: Bool) -> Follower {
  turn_degrees = if turns_clockwise { twist.interference } else { -twist.interference }
  Follower { twist, turn_degrees, heard: Track(Point {}) }
}

// Takes one tick, with the hand's position as it comes out of the delay, and the later positions
// that are still on their way.
pub fn Follower.hear(edit self, hand: Point, coming: [Point] = []) {
  require coming.size <= @twist.delay_ticks
  spec has_moved = hand.is_away_from(old @heard.end(), least_step)
  claim @twist == old @twist and @turn_degrees == old @turn_degrees
  claim @heard.points == if has_moved { old @heard.points + [hand] } else { old @heard.points }
  claim @heard.last_seen == hand
  claim @heard.travel
    == old @heard.travel + (if has_moved { hand.units_to(old @heard.last_seen) } else { 0 })
  claim @still_ticks == if has_moved { 0 } else { old @still_ticks + 1 }

  // It drifts off only if it bluffs, and only for a rest, which is 0.15 seconds of stillness. That
  // has begun, or begins next, or else the hand is within 0.1 seconds and 60 units of one.
  spec spot = if has_moved { hand } else { old @heard.end() }
  spec left = if has_moved { 15 } else { max(0, 14 - old @still_ticks) }
  spec is_resting = left <= coming.size
    and every i in 0..left { not coming[i].is_away_from(spot, 30) }
  spec is_stopping = any last in 0..9 {
    last + 15 < coming.size
      and not hand.is_away_from(coming[last], 60)
      and every i in last..=last + 15 { coming[i] == coming[last] }
  }

  claim if @twist.bluffs and (is_resting or is_stopping) {
    @attention == max(0, old @attention - 2)
  } else {
    @heard.steps() == 0 or @attention == min(100, old @attention + 4)
  }

  @still_ticks = if @heard.add(hand) { 0 } else { @still_ticks + 1 }
  has_lost_interest = @heard.steps() == 0
    or (@twist.bluffs
      and (is_at_rest(@heard.end(), @still_ticks, coming) or is_gliding_to_rest(hand, coming)))
  change = if has_lost_interest { -attention_lost } else { attention_gained }
  @attention = (@attention + change).clamp(0, 100)
}

// Whether a hand that has been at `spot` for `still_ticks` is known to stay long enough for a rest.
fn is_at_rest(spot: Point, still_ticks: Int, coming: [Point]) -> Bool {
  left = max(0, resting_ticks - still_ticks)
  left <= coming.size and coming[..left].all(place => not place.is_away_from(spot, least_step))
}

// A hand glides to a halt, and a finger that followed it all the way would seem to have stopped
// already. So this says whether all that's left before a dead stop is the end of that glide.
fn is_gliding_to_rest(hand: Point, coming: [Point]) -> Bool {
  for last in 0..min(glide_ticks - 1, coming.size - resting_ticks) {
    stop = coming[last]
    if not hand.is_away_from(stop, glide_length)
        and coming[last..=last + resting_ticks].all(place => place == stop) {
      return true
    }
  }

  false
}

// Where the finger goes. `own` is where it would go if left alone, which is what it does until the
// hand first moves.
pub fn Follower.finger(self, hand: Point, own: Point) -> Point {
  obedience = F64(@attention * (100 - @twist.interference)) / 10_000.0
  blended = blend(hand.turned(@turn_degrees), own, obedience)
  if not @twist.sees_rests_coming() { return blended }

  // If the hand rests at the edge and the routine is on that side too, their blend is pinned there,
  // which is a dead stop. So the edge closes in on the routine as attention fades.
  blended.limited_to((@attention * reach + (100 - @attention) * own.units_to(Point {})) / 100)
}

// A plain average of two unrelated movements is smaller and slower than either, which would give
// the finger away. So the weights are scaled until their squares add up to one.
fn blend(hand: Point, own: Point, obedience: F64) -> Point {
  scale = obedience.hypot(1.0 - obedience)
  hand.times(obedience / scale).plus(own.times((1.0 - obedience) / scale)).limited_to(reach)
}
