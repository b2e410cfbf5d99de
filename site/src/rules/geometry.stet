// Points, paths and shapes, seen from the side. Everything is in whole centimeters, so that whether
// a path touches a shape is decided exactly, with no rounding.

// Ten kilometers is far beyond any stream, and keeps the products below from overflowing.
pub type Centimeters = Int where -1_000_000 <= it <= 1_000_000

// y is the height above the ground.
pub data Point { x: Centimeters, y: Centimeters }

// A block stands on the ground.
pub data Block { left: Centimeters, right: Centimeters, top: Centimeters }
pub data Disc { center: Point, radius: Centimeters }
pub type Shape = block(Block) | disc(Disc)

pub fn Shape.grown(self, margin: Centimeters) -> Shape {
  match self {
    :block(it) =>
      :block(Block { left: it.left - margin, right: it.right + margin, top: it.top + margin })
    :disc(it) => :disc(Disc { ..it, radius: it.radius + margin })
  }
}

// Whether the point is in the shape, or at most that far from it in a straight line.
pub fn Shape.is_within(self, distance: Centimeters, point: Point) -> Bool {
  (nearest, reach) = match self {
    :block(it) => (Point { x: point.x.clamp(it.left, it.right), y: min(point.y, it.top) }, distance)
    :disc(it) => (it.center, it.radius + distance)
  }

  squared_distance(nearest, point) <= reach * reach
}

// Whether the straight line from a to b stays off the shape.
pub fn Shape.is_missed_by(self, a: Point, b: Point) -> Bool {
  match self {
    :block(block) => misses_block(block, a, b)
    :disc(disc) => misses_disc(disc, a, b)
  }
}

// The same, but only as far as where the line is nearest to the point. That place is seldom on a
// whole centimeter, so it's scaled by `whole` and not rounded.
pub fn Shape.is_missed_before(self, point: Point, a: Point, b: Point) -> Bool {
  if @is_missed_by(a, b) { return true }
  (run, rise, part, whole) = (b.x - a.x, b.y - a.y, dot(a, b, point), squared_distance(a, b))
  (x, y) = (a.x * whole + run * part, a.y * whole + rise * part)
  match self {
    :block(it) => (a.x < it.left and x < it.left * whole)
      or (a.x > it.right and x > it.right * whole)
      or (a.y > it.top and y > it.top * whole)
    :disc(it) => {
      (across, up) = (i128(x - it.center.x * whole), i128(y - it.center.y * whole))
      is_approaching = across * run + up * rise <= 0
      is_approaching and across * across + up * up > i128(it.radius * whole) * (it.radius * whole)
    }
  }
}

fn misses_block(block: Block, a: Point, b: Point) -> Bool {
  if max(a.x, b.x) < block.left or min(a.x, b.x) > block.right { return true }
  if min(a.y, b.y) > block.top { return true }
  passes_above(a, b, Point { x: block.left, y: block.top })
    and passes_above(a, b, Point { x: block.right, y: block.top })
}

fn misses_disc(disc: Disc, a: Point, b: Point) -> Bool {
  limit = disc.radius * disc.radius
  if dot(a, b, disc.center) <= 0 { return squared_distance(a, disc.center) > limit }
  if dot(b, a, disc.center) <= 0 { return squared_distance(b, disc.center) > limit }

  // The line comes nearest to the center somewhere between its ends.
  area = i128(cross(a, b, disc.center))
  area * area > i128(limit) * squared_distance(a, b)
}

// Whether the endless line through a and b goes over the point.
pub fn passes_above(a: Point, b: Point, point: Point) -> Bool {
  (a.x < b.x and cross(a, b, point) < 0) or (a.x > b.x and cross(a, b, point) > 0)
}

pub fn squared_distance(a: Point, b: Point) -> Int { dot(a, b, b) }

// The dot product of the vectors from `origin` to a and to b.
pub fn dot(origin: Point, a: Point, b: Point) -> Int {
  (a.x - origin.x) * (b.x - origin.x) + (a.y - origin.y) * (b.y - origin.y)
}

// The cross product of the same two vectors, which is positive if b is to the left of a.
pub fn cross(origin: Point, a: Point, b: Point) -> Int {
  (a.x - origin.x) * (b.y - origin.y) - (a.y - origin.y) * (b.x - origin.x)
}
