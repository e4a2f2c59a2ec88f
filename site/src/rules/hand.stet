// Turns the pointer's travel and the arrow keys into a smooth movement that stays within reach.
import ./pace { fastest }
import ./point { Point, nearest, reach }

// Until it's fitted, the hand crosses its circle when the pointer travels about 290 pixels.
const unfitted_units_per_pixel = 70.0
const unfitted_pixels = 290

// A fitted reach is this many times as wide as the sweep, since no two sweeps are quite alike.
const room_to_spare = 1.4

// An arrow key takes it across in a little under half a second, at any reach.
const key_speed = 450

// The pointer reports in jerks, so in each tick the hand closes just this much of the gap.
const easing = 0.3

// A push against the edge is remembered for this long, so that there's time to read about it.
const edge_notice_ticks = 70

// What the player did in one tick: how many pixels the pointer went, and the direction of the arrow
// keys that were held, with each part from -1 to 1.
pub data Gesture { across: F64 = 0.0, down: F64 = 0.0, keys: Point = Point {} }

// It goes by how far the pointer travels, and not by where it is. So the player can wiggle anywhere
// on the page, and a touch that lands somewhere new doesn't make the obedient finger jump.
pub type Hand {
  pub readonly at: Point,
  aim: Point,
  pub readonly units_per_pixel: F64,
  edge_ticks: Int = 0,
}

// A hand with room for a sweep that's this many pixels wide.
pub fn Hand.new(sweep: Int = 0) -> Hand {
  units_per_pixel = if sweep <= unfitted_pixels {
    unfitted_units_per_pixel
  } else {
    F64(2 * reach) / (room_to_spare * F64(sweep))
  }

  Hand { at: Point {}, aim: Point {}, units_per_pixel }
}

pub fn Hand.centered(self) -> Hand {
  claim identical(result.units_per_pixel, @units_per_pixel)

  Hand { at: Point {}, aim: Point {}, units_per_pixel: @units_per_pixel }
}

pub fn Hand.tick(edit self, gesture: Gesture) {
  claim identical(@units_per_pixel, old @units_per_pixel)

  @edge_ticks = max(0, @edge_ticks - 1)
  @push(nearest(gesture.across * @units_per_pixel, gesture.down * @units_per_pixel))
  @push(gesture.keys.times(F64(key_speed)).limited_to(key_speed))
  @at = @at.plus(@aim.minus(@at).times(easing).limited_to(fastest))
}

fn Hand.push(edit self, travel: Point) {
  if travel == Point {} { return }
  wish = @aim.plus(travel)
  @aim = wish.limited_to(reach)
  @edge_ticks = if @aim == wish { 0 } else { edge_notice_ticks }
}

// Whether it's being pushed past the edge, or was a moment ago and hasn't come back.
pub fn Hand.is_at_edge(self) -> Bool { @edge_ticks > 0 }
