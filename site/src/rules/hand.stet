// Turns the pointer's travel and the arrow keys into a smooth movement that stays within reach.
import ./pace { fastest }
import ./point { Point, nearest, reach }

// The hand crosses its circle when the pointer travels about 290 pixels.
const units_per_pixel = 70.0

// An arrow key takes it across in a little under half a second.
const key_speed = 450

// The pointer reports in jerks, so in each tick the hand closes just this much of the gap.
const easing = 0.3

// What the player did in one tick: how many pixels the pointer went, and the direction of the arrow
// keys that were held, with each part from -1 to 1.
pub data Gesture { across: F64 = 0.0, down: F64 = 0.0, keys: Point = Point {} }

// It goes by how far the pointer travels, and not by where it is. So the player can wiggle anywhere
// on the page, and a touch that lands somewhere new doesn't make the obedient finger jump.
pub type Hand { pub readonly at: Point, aim: Point }

pub fn Hand.new() -> Hand { Hand { at: Point {}, aim: Point {} } }

pub fn Hand.centered(self) -> Hand { Hand() }

pub fn Hand.tick(edit self, gesture: Gesture) {
  @push(nearest(gesture.across * units_per_pixel, gesture.down * units_per_pixel))
  @push(gesture.keys.times(F64(key_speed)).limited_to(key_speed))
  @at = @at.plus(@aim.minus(@at).times(easing).limited_to(fastest))
}

fn Hand.push(edit self, travel: Point) { @aim = @aim.plus(travel).limited_to(reach) }
