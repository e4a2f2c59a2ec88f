// Holds a decoy to the player's usual speed, while letting it hurry and dawdle as they do.
import ./track { Track, distance_along, least_step }

// A stride is a little over the least step, so that it still counts as a movement after rounding.
pub const slowest = least_step + 2
pub const fastest = 2_000

// A distance for each tick.
pub type Speed = Int where slowest <= it <= fastest

// A decoy may get this many ticks ahead of, or behind, one that never changed its speed.
const leeway_ticks = 25

// A decoy that's behind tries to make up the distance over about this many ticks.
const catch_up_ticks = 60

pub type Pace {
  pub readonly usual: Speed,
  pub readonly ticks: Int = 0,
  pub readonly covered: Int = 0,
}
  claim (@covered - @usual * @ticks).abs() <= leeway_ticks * @usual

pub fn Pace.new(usual: Speed) -> Pace { Pace { usual } }

// Returns how far to go in the next tick, which is as near to `wish` as keeping pace allows.
pub fn Pace.stride(edit self, wish: Int) -> Speed {
  claim @covered == old @covered + result and @ticks == old @ticks + 1 and @usual == old @usual

  behind = @usual * @ticks - @covered
  leeway = leeway_ticks * @usual
  shortest = max(slowest, @usual + behind - leeway)
  longest = min(fastest, @usual + behind + leeway)
  stride = (wish + behind / catch_up_ticks).clamp(shortest, longest)
  @ticks += 1
  @covered += stride
  stride
}

// Whether a track is always within a quarter of a second of one that goes steadily at `speed`.
pub spec fn keeps_pace(track: Track, speed: Int) -> Bool {
  every tick in 0..track.points.size {
    (distance_along(track.points, tick) - speed * tick).abs() <= 25 * speed
  }
}
