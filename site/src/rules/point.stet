// Positions of the hand and of the fingers. They are whole numbers, so that claims about them are
// exact.

// The hand and every finger stay in a circle of this radius around the origin.
pub const reach = 10_000

// As on the screen, y points down.
pub data Point { x: Int = 0, y: Int = 0 }

pub fn Point.plus(self, other: Point) -> Point { Point { x: @x + other.x, y: @y + other.y } }
pub fn Point.minus(self, other: Point) -> Point { Point { x: @x - other.x, y: @y - other.y } }
pub fn Point.times(self, factor: F64) -> Point { nearest(F64(@x) * factor, F64(@y) * factor) }
pub fn Point.length(self) -> F64 { F64(@x).hypot(F64(@y)) }
pub fn Point.distance_to(self, other: Point) -> F64 { @minus(other).length() }

pub spec fn squared_distance(one: Point, other: Point) -> Int {
  (one.x - other.x) * (one.x - other.x) + (one.y - other.y) * (one.y - other.y)
}

// Whether `root` is the whole number that's nearest to the square root of `square`.
pub spec fn is_nearest_root(root: Int, square: Int) -> Bool {
  root >= 0 and (root == 0 or root * root - root < square) and square <= root * root + root
}

fn nearest_root(square: Int) -> Int {
  require square >= 0
  claim is_nearest_root(result, square)

  root = square.isqrt()
  if square > root * root + root { root + 1 } else { root }
}

// The distance, to the nearest whole number.
pub fn Point.units_to(self, other: Point) -> Int {
  claim is_nearest_root(result, squared_distance(self, other))

  (across, down) = (@x - other.x, @y - other.y)
  nearest_root(across * across + down * down)
}

// Whether the two are at least `distance` apart.
pub fn Point.is_away_from(self, other: Point, distance: Int) -> Bool {
  claim result == (squared_distance(self, other) >= distance * distance)

  (across, down) = (@x - other.x, @y - other.y)
  across * across + down * down >= distance * distance
}

// No way round by `middle` is shorter than the straight one.
pub proof fn two_short_steps(start: Point, middle: Point, end: Point, first: Size, second: Size) {
  require squared_distance(start, middle) < first * first
  require squared_distance(middle, end) < second * second
  claim squared_distance(start, end) < (first + second) * (first + second)

  spec (a, b) = (start.x - middle.x, start.y - middle.y)
  spec (c, d) = (middle.x - end.x, middle.y - end.y)
  spec along = a * c + b * d

  // Lagrange's identity shows that `along` is at most the product of the two steps' lengths.
  prove along * along + (a * d - b * c) * (a * d - b * c) == (a * a + b * b) * (c * c + d * d)
  products_keep_order(a * a + b * b, first * first, c * c + d * d, second * second)
  roots_keep_order(along, a * d - b * c, first * second)
}

proof fn products_keep_order(a: Int, above_a: Int, b: Int, above_b: Int) {
  require 0 <= a <= above_a and 0 <= b <= above_b
  claim a * b <= above_a * above_b
}

proof fn roots_keep_order(low: Int, aside: Int, high: Int) {
  require high >= 0 and low * low + aside * aside <= high * high
  claim low <= high
}

// Turns clockwise about the origin.
pub fn Point.turned(self, degrees: Int) -> Point {
  angle = F64(degrees).to_radians()
  (x, y) = (F64(@x), F64(@y))
  nearest(x * angle.cos() - y * angle.sin(), x * angle.sin() + y * angle.cos())
}

// Keeps the direction from the origin, and shortens the distance to `limit` if it's more.
pub fn Point.limited_to(self, limit: Int) -> Point {
  if @length() <= F64(limit) { self } else { @times(F64(limit) / @length()) }
}

// How far it is from one point to another, along the axis that's nearest to `heading`.
pub spec fn headway(from: Point, to: Point, heading: Point) -> Int {
  is_steep = heading.y.abs() > heading.x.abs()
  (way, gone) = if is_steep { (heading.y, to.y - from.y) } else { (heading.x, to.x - from.x) }
  if way < 0 { -gone } else { gone }
}

// Goes exactly `distance` toward `target`, and past it if it's nearer than that.
pub fn Point.moved_toward(self, target: Point, distance: Size) -> Point {
  claim is_nearest_root(distance, squared_distance(result, self))
  claim 3 * headway(self, result, target.minus(self)) >= 2 * distance - 2

  // The step's smaller part sets its direction, and the larger makes up the distance.
  way = target.minus(self)
  is_steep = way.y.abs() > way.x.abs()
  (smaller, larger) = if is_steep { (way.x, way.y) } else { (way.y, way.x) }
  share = F64(smaller) / max(1.0, way.length())

  // The share is at most 0.71, so a limit of 8/11 never changes it, but the prover can use that.
  most_aside = (8 * distance + 5) / 11
  aside = (share * F64(distance)).round().to_int_clamped(-most_aside, most_aside)
  rest = nearest_root(distance * distance - aside * aside)
  proof most_of_a_step_is_ahead(distance, aside.abs(), rest)
  ahead = if larger < 0 { -rest } else { rest }
  @plus(if is_steep { Point { x: aside, y: ahead } } else { Point { x: ahead, y: aside } })
}

proof fn most_of_a_step_is_ahead(distance: Size, aside: Size, ahead: Int) {
  require 11 * aside <= 8 * distance + 5
  require ahead >= 0 and distance * distance - aside * aside <= ahead * ahead + ahead
  claim 3 * ahead >= 2 * distance - 2
}

pub fn nearest(x: F64, y: F64) -> Point {
  Point { x: x.round().to_int_clamped(), y: y.round().to_int_clamped() }
}
