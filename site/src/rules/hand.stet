// Turns the pointer's travel and the arrow keys into a smooth movement that stays within reach.
import ./pace { fastest }
import ./point { Point, nearest, reach }

// The hand crosses its circle when the pointer travels about 290 pixels.
const units_per_pixel = 70.0

// An arrow key takes it across in a little under half a second.
const key_speed = 450

// The pointer reports in jerks, so in each tick the hand closes just this much of the gap.
const easing = 0.3

// It goes by how far the pointer travels, and not by where it is. So the player can wiggle anywhere
// on the page, and a touch that lands somewhere new doesn't make the obedient finger jump.
pub type Hand { pub readonly at: Point, aim: Point }

pub fn Hand.new() -> Hand { Hand { at: Point {}, aim: Point {} } }

pub fn Hand.nudge(edit self, pixels_across: F64, pixels_down: F64) {
  travel = nearest(pixels_across * units_per_pixel, pixels_down * units_per_pixel)
  @aim = @aim.plus(travel).limited_to(reach)
}

// `keys` is the direction of the arrow keys that are held, with each part from -1 to 1.
pub fn Hand.tick(edit self, keys: Point) {
  @aim = @aim.plus(keys.times(F64(key_speed)).limited_to(key_speed)).limited_to(reach)
  @at = @at.plus(@aim.minus(@at).times(easing).limited_to(fastest))
}
