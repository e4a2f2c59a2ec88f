// Keeps a decoy from quivering on the spot, whatever it's replaying.
import ./pace { Speed, fastest }
import ./point { Point, headway, reach, squared_distance, two_short_steps }
import ./track { Track }

// A finger that has stayed this near to a spot for this long is lingering.
const spot_radius = 1_000
const patience_ticks = 100

// It then dashes in a straight line. Anywhere that it has been is a spot's radius from one end of
// the dash or the other, and even the slowest finger gets there in under a second.
pub const dash_length = 2 * spot_radius

data Dash { start: Size, heading: Point }

// Whether a path gets a tenth of the reach's radius from where it was at `start`, within two
// seconds.
pub spec fn gets_away(points: [Point], start: Int) -> Bool {
  require 0 <= start < points.size

  any tick in start..min(points.size, start + 201) {
    squared_distance(points[tick], points[start]) >= 1_000 * 1_000
  }
}

pub spec fn goes_places(points: [Point]) -> Bool {
  every start in 0..points.size - 200 { gets_away(points, start) }
}

pub type Rover { pub readonly track: Track, dash: Dash? = none }
  // A dash gains at least 21 units in each tick, so it's over within 96.
  claim if @dash is some(dash) {
    dash.start <= @track.steps()
      and not @track.end().is_away_from(@track.points[dash.start], dash_length)
      and headway(@track.points[dash.start], @track.end(), dash.heading)
        >= 21 * (@track.steps() - dash.start)
  }
  // It has got away from everywhere that it was over a second before now, or before its dash.
  claim every start in 0..(@dash?.start else @track.steps()) - patience_ticks {
    gets_away(@track.points, start)
  }

pub fn Rover.new(start: Point) -> Rover { Rover { track: Track(start) } }

pub fn Rover.is_lingering(self) -> Bool {
  since = @track.steps() - patience_ticks
  @dash is none
    and since >= 0
    and not @track.points[since..].any(
      point => point.is_away_from(@track.points[since], spot_radius)
    )
}

// Takes a stride toward `target`, unless there's a dash to finish.
pub fn Rover.step(edit self, target: Point, stride: Speed) {
  claim @track.points == old @track.points + [@track.end()]
  claim @track.end().units_to(old @track.end()) == stride

  finger = @track.end()
  proof if @dash is some(dash) {
    headway_is_within_the_distance(@track.points[dash.start], finger, dash.heading)
  }

  if @is_lingering() {
    @dash = Dash { start: @track.steps(), heading: way_out(finger, target) }
  }

  heading = @dash?.heading else target.minus(finger)
  next = finger.moved_toward(finger.plus(heading), stride)
  _ = @track.add(next)
  if @dash is some(dash) and next.is_away_from(@track.points[dash.start], dash_length) {
    prove every start in max(0, dash.start - patience_ticks)..=dash.start {
      gets_away(@track.points, start)
    } by {
      a_dash_gets_away(@track.points, start, dash.start)
    }

    @dash = none
  }
}

// Toward the target if a whole dash that way stays within reach, and otherwise through the middle.
fn way_out(finger: Point, target: Point) -> Point {
  has_room = not finger.moved_toward(target, dash_length + fastest).is_away_from(Point {}, reach)
  (if has_room { target } else { Point {} }).minus(finger)
}

proof fn headway_is_within_the_distance(from: Point, to: Point, heading: Point) {
  require not to.is_away_from(from, dash_length)
  claim headway(from, to, heading) < dash_length
}

proof fn a_dash_gets_away(points: [Point], start: Size, dash_start: Size) {
  require start <= dash_start < points.size <= start + 201
  require points[points.size - 1].is_away_from(points[dash_start], 2_000)
  claim gets_away(points, start)

  spec (spot, from, to) = (points[start], points[dash_start], points[points.size - 1])
  if squared_distance(from, spot) < 1_000 * 1_000 and squared_distance(to, spot) < 1_000 * 1_000 {
    two_short_steps(to, spot, from, 1_000, 1_000)
  }
}

pub proof fn a_rover_goes_places(rover: Rover) { claim goes_places(rover.track.points) }
