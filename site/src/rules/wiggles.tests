// Ways of moving a hand, for tests.
import math { tau }
import ./point { Point, nearest, reach }
import ./track { Recording, Track }

pub type Style = circles | shakes | scribbles | flicks | one_excursion
pub type Breadth = Int where 4_500 <= it <= 10_000
pub type Period = Int where 25 <= it <= 300

pub data Wiggle { style: Style, breadth: Breadth = 6_000, period: Period = 80 }

pub fn Wiggle.at(self, tick: Int) -> Point {
  angle = tau * F64(tick) / F64(@period)
  (x, y) = match @style {
    :circles => (angle.cos(), angle.sin())
    :shakes => (angle.sin(), 0.0)
    :scribbles => (
      0.6 * angle.sin() + 0.4 * (angle * 0.37).sin(),
      0.5 * (angle * 0.71).sin() + 0.5 * (angle * 1.43).sin(),
    )
    :flicks => ((2.0 * angle.sin()).clamp(-1.0, 1.0), 0.0)
    :one_excursion => if tick < 20 { (F64(tick) / 20.0, 0.0) } else { (0.98, 0.05 * angle.sin()) }
  }

  nearest(x * F64(@breadth), y * F64(@breadth)).limited_to(reach)
}

// Records the wiggle until there's enough of it to count.
pub fn Wiggle.recorded(self) -> Recording {
  var track = Track(@at(0)), tick = 0
  while tick < 400 or not track.is_telling() {
    _ = track.add(@at(tick))
    tick += 1
  }

  Recording.of(track) else panic("a telling track has many points")
}

// Whether, in every two seconds, a path gets a tenth of the reach's radius from where it began
// them.
pub fn keeps_going_places(path: [Point]) -> Bool {
  List.filled_by(path.size - 200, start => start).all(start => {
    path[start..=start + 200].any(place => place.distance_to(path[start]) >= F64(reach) / 10.0)
  })
}
