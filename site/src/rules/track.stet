// Movement, with its pauses cut out.
import ./point { Point }

// The game's clock. A track has a point for each tick in which there was movement.
pub const tick_ms = 10

// Less than this is a tremor and not a movement. It's about half a pixel of the pointer's travel.
pub const least_step = 30

// It takes this many ticks of movement, over at least this distance, to tell the boxes apart.
pub const telling_ticks = 120
pub const telling_distance = 4_000

pub type Progress = gathering(percent: Int) | too_cramped | enough

pub type Track {
  pub readonly points: List<Point>,
  // Where the hand was in the latest tick, even if that added no point.
  pub readonly last_seen: Point,
  // How far it went in the ticks that did add one. For a hand that creeps, that's less than the
  // track's length, since each step there took several ticks.
  pub readonly travel: Int = 0,
}
  claim @points.size >= 1
  // There's no pause in it.
  claim every i in 1..@points.size { @points[i].is_away_from(@points[i - 1], least_step) }

pub fn Track.new(start: Point) -> Track { Track { points: [start], last_seen: start } }

pub fn Track.end(self) -> Point { @points[@points.size - 1] }
pub fn Track.steps(self) -> Int { @points.size - 1 }

// Takes one tick. Returns false, and adds nothing, if the point has hardly moved from the last one.
pub fn Track.add(edit self, point: Point) -> Bool {
  claim result == point.is_away_from(old @end(), least_step)
  claim @points == if result { old @points + [point] } else { old @points }
  claim @last_seen == point
  claim @travel == old @travel + (if result { point.units_to(old @last_seen) } else { 0 })

  previous = replace(edit @last_seen, point)
  if not point.is_away_from(@end(), least_step) { return false }
  @points.push(point)
  @travel += point.units_to(previous)
  true
}

// Whether it ever gets far from where it began, which a jiggle on the spot doesn't.
pub fn Track.roams(self) -> Bool {
  @points.any(point => point.is_away_from(@points[0], telling_distance))
}

pub fn Track.is_telling(self) -> Bool { @steps() >= telling_ticks and @roams() }

// How near it is to having `needed` steps and roaming, for a meter.
pub fn Track.progress(self, needed: Int) -> Progress {
  require needed >= 1
  claim (result == :enough) == (@steps() >= needed and @roams())

  if @steps() < needed { return :gathering(100 * @steps() / needed) }
  if @roams() { :enough } else { :too_cramped }
}

// The length of a path's first `steps` steps, each to the nearest unit.
pub spec fn distance_along(points: [Point], steps: Int) -> Int {
  require 0 <= steps < points.size

  if steps == 0 { return 0 }
  distance_along(points, steps - 1) + points[steps].units_to(points[steps - 1])
}

// Adding a point leaves the way so far as long as it was.
pub proof fn earlier_steps_stay(points: [Point], added: Point, steps: Int) {
  require 0 <= steps < points.size
  claim distance_along(points + [added], steps) == distance_along(points, steps)

  if steps > 0 { earlier_steps_stay(points, added, steps - 1) }
}

pub fn Track.length(self) -> Int {
  claim result == distance_along(@points, @steps())

  var total = 0
  for i in 1..@points.size {
    invariant total == distance_along(@points, i - 1)

    total += @points[i].units_to(@points[i - 1])
  }

  total
}

// A track that can be played for ever: forward, then backward, then forward again.
pub type Recording { pub readonly track: Track }
  claim @track.points.size >= 2

pub fn Recording.of(take track: Track) -> Recording? {
  claim (result is none) == (track.points.size < 2)

  if track.points.size < 2 { none } else { Recording { track } }
}

pub fn Recording.at(self, tick: Int) -> Point {
  @track.points[there_and_back(tick, @track.steps())]
}

// Counts from 0 up to `last`, down to 0, and so on.
fn there_and_back(tick: Int, last: Int) -> Int {
  require last >= 1
  claim 0 <= result <= last

  place = tick.floor_mod(2 * last)
  if place <= last { place } else { 2 * last - place }
}

pub proof fn recordings_keep_moving(recording: Recording, tick: Size) {
  claim recording.at(tick + 1).is_away_from(recording.at(tick), least_step)
}
