// What the boxes remember of how the player moves, and the routines that they make from it.
import random { Rng }
import ./pace { Pace, Speed, fastest, keeps_pace, slowest }
import ./point { Point }
import ./rover { Rover, a_rover_goes_places, dash_length, goes_places }
import ./track { Recording, distance_along, earlier_steps_stay }

// Older movement is forgotten, so that the decoys pick up a player's new tricks.
const recordings_kept = 4

// A replay is tilted by up to this many degrees, so that no two are quite alike.
const most_tilt = 20

pub type Habits { pub readonly recordings: List<Recording> }
  claim 1 <= @recordings.size <= recordings_kept

pub fn Habits.new(take first: Recording) -> Habits { Habits { recordings: [first] } }

pub fn Habits.learn(edit self, take recording: Recording) {
  spec all = old @recordings + [old recording]
  claim @recordings == all[max(0, all.size - 4)..]

  if @recordings.size == recordings_kept { _ = @recordings.remove(0) }
  @recordings.push(recording)
}

// How far the hand goes in a tick, on average, while it's moving.
pub fn Habits.usual_speed(self) -> Speed {
  // It's the average to the nearest unit, unless that's slower or faster than a decoy can go.
  spec distance = @recordings.sum(recording => recording.track.travel)
  spec ticks = @recordings.sum(recording => recording.track.steps())
  claim result == fastest or 2 * distance < (2 * result + 1) * ticks
  claim result == slowest or 2 * distance >= (2 * result - 1) * ticks

  travel = @recordings.sum(recording => recording.track.travel)
  steps = @recordings.sum(recording => recording.track.steps())
  ((2 * travel + steps) / (2 * steps)).clamp(slowest, fastest)
}

// Makes `count` different routines, each `ticks` long. They're turned by about `turn` degrees,
// either way, so that a finger that's turned doesn't stand out among them.
pub fn Habits.routines(
  self,
  count: Size,
  ticks: Size,
  turn: Int,
  edit rng: Rng,
) -> List<Recording> {
  require ticks >= 1
  claim result.size == count
  claim every routine in result {
    routine.track.steps() == ticks and keeps_pace(routine.track, @usual_speed())
  }

  claim every routine in result { goes_places(routine.track.points) }

  // Each is performed from something that the player did, with about the turn that was asked for.
  claim before perform(source, alteration, _, _) {
    @recordings.has(source) and (alteration.degrees - turn).abs() <= 20
  }

  speed = @usual_speed()
  var routines = List<Recording>()
  for i in 0..count {
    source = @recordings[i % @recordings.size]
    alteration = Alteration {
      start: rng.below(2 * source.track.steps()),
      is_flipped_across: rng.chance(0.5),
      is_flipped_down: rng.chance(0.5),
      degrees: turn + rng.between(-most_tilt, most_tilt),
    }

    routines.push(perform(source, alteration, speed, ticks))
  }

  rng.shuffle(edit routines)
  routines
}

// A start in the second half of a recording's loop plays it backward.
data Alteration { start: Int, is_flipped_across: Bool, is_flipped_down: Bool, degrees: Int }

fn Alteration.of(self, source: Recording, tick: Int) -> Point {
  point = source.at(@start + tick).turned(@degrees)
  Point {
    x: if @is_flipped_across { -point.x } else { point.x },
    y: if @is_flipped_down { -point.y } else { point.y },
  }
}

// Playing a recording faster would cut its corners and lose speed. So instead the finger chases a
// mark along it, and takes each stride in full. It wishes to hurry where the hand hurried.
fn perform(source: Recording, alteration: Alteration, speed: Speed, ticks: Size) -> Recording {
  require ticks >= 1
  claim result.track.steps() == ticks and keeps_pace(result.track, speed)
  claim goes_places(result.track.points)

  speed_up = F64(speed) * F64(source.track.steps()) / F64(source.track.length())
  var pace = Pace(speed), mark = 1
  var rover = Rover(alteration.of(source, 0))
  for tick in 0..ticks {
    invariant pace.usual == speed and pace.ticks == tick and rover.track.steps() == tick
    invariant pace.covered == distance_along(rover.track.points, tick)
    invariant keeps_pace(rover.track, speed)

    recorded_step = alteration.of(source, mark).distance_to(alteration.of(source, mark - 1))
    stride = pace.stride((recorded_step * speed_up).to_int_clamped(0, fastest))
    finger = rover.track.end()

    // A finger that lingers skips the rest of the jiggle that it's replaying. A telling recording
    // always has a point that's far enough away, so one lap is enough.
    lead = if rover.is_lingering() { dash_length } else { stride }
    for _ in 0..2 * source.track.steps() {
      if alteration.of(source, mark).is_away_from(finger, lead) { break }
      mark += 1
    }

    spec before = rover.track.points
    rover.step(alteration.of(source, mark), stride)
    spec next = rover.track.end()
    prove every steps in 0..=tick {
      distance_along(before + [next], steps) == distance_along(before, steps)
    } by {
      earlier_steps_stay(before, next, steps)
    }

    // Without this, the search for the invariant's proof is slow.
    prove distance_along(rover.track.points, tick + 1) == distance_along(before, tick) + stride
  }

  proof a_rover_goes_places(rover)
  Recording.of(rover.track) else panic("a routine has a step for each tick")
}
