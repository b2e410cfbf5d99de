// What it means for a line to touch a shape, and the proof that geometry's quick test is safe.
import ./geometry { Block, Disc, Point, Shape, cross, dot, squared_distance }
import ./obstacles { Obstacle }

// Whether the shape, with its edge, holds the point that is `part / whole` of the way from a to b.
// Both sides of each comparison are scaled by `whole`, to stay in integers.
pub spec fn holds(shape: Shape, a: Point, b: Point, part: Int, whole: Int) -> Bool {
  x = a.x * (whole - part) + b.x * part
  y = a.y * (whole - part) + b.y * part
  match shape {
    :block(block) => block.left * whole <= x <= block.right * whole and y <= block.top * whole
    :disc(disc) => {
      (across, up) = (x - disc.center.x * whole, y - disc.center.y * whole)
      across * across + up * up <= disc.radius * disc.radius * whole * whole
    }
  }
}

// Whether water that's `part / whole` of the way from a to b is moving away from the point.
pub spec fn is_past(point: Point, a: Point, b: Point, part: Int, whole: Int) -> Bool {
  part * squared_distance(a, b) > whole * dot(a, b, point)
}

pub proof fn a_missed_obstacle_is_untouched(
  obstacle: Obstacle,
  shape: Shape,
  a: Point,
  b: Point,
  part: Int,
  whole: Int,
) {
  require 0 <= part <= whole and whole > 0
  require obstacle.is_missed_by(a, b) and obstacle.shapes().has(shape)
  claim not holds(shape, a, b, part, whole)

  if obstacle.is_far_from(a, b) {
    box = Block { left: obstacle.left(), right: obstacle.right(), top: obstacle.kind.height }

    // The line misses this box, and the shape stands inside it.
    block_is_untouched(box, a, b, part, whole)
    stays_in_box(shape, box, a, b, part, whole)
  } else {
    a_miss_never_touches(shape, a, b, part, whole)
  }
}

// The same for a line that's only said to miss the obstacle until it's past a point.
pub proof fn is_untouched_before(
  point: Point,
  obstacle: Obstacle,
  shape: Shape,
  a: Point,
  b: Point,
  part: Int,
  whole: Int,
) {
  require 0 <= part <= whole and whole > 0 and not is_past(point, a, b, part, whole)
  require obstacle.is_missed_before(point, a, b) and obstacle.shapes().has(shape)
  claim not holds(shape, a, b, part, whole)

  (run, rise, along, length) = (b.x - a.x, b.y - a.y, dot(a, b, point), squared_distance(a, b))
  if obstacle.is_far_from(a, b) {
    a_missed_obstacle_is_untouched(obstacle, shape, a, b, part, whole)
  } else if shape.is_missed_by(a, b) {
    a_miss_never_touches(shape, a, b, part, whole)
  } else {
    prove shape.is_missed_before(point, a, b)
    match shape {
      :block(it) => {
        gap_stays_open(it.left - a.x, run, along, length, part, whole)
        gap_stays_open(a.x - it.right, -run, along, length, part, whole)
        gap_stays_open(a.y - it.top, -rise, along, length, part, whole)
      }
      :disc(it) => {
        (x, y, limit) = (a.x - it.center.x, a.y - it.center.y, it.radius * it.radius)
        approach_stays_out(x, y, run, rise, along, length, part, whole, limit)
      }
    }
  }
}

// In these two, what's true at `along / length` of a line is true earlier, at `part / whole`.
proof fn gap_stays_open(gap: Int, closing: Int, along: Int, length: Int, part: Int, whole: Int) {
  require part >= 0 and whole > 0 and length >= 0 and part * length <= whole * along
  claim if gap > 0 and closing * along < gap * length and length > 0 {
    closing * part < gap * whole
  }
}

proof fn approach_stays_out(
  x: Int,
  y: Int,
  run: Int,
  rise: Int,
  along: Int,
  length: Int,
  part: Int,
  whole: Int,
  limit: Int,
) {
  spec across = x * length + run * along
  spec up = y * length + rise * along

  require whole > 0 and part * length <= whole * along
  require across * run + up * rise <= 0 and square(across) + square(up) > limit * length * length

  claim square(x * whole + run * part) + square(y * whole + rise * part) > limit * whole * whole

  // Followed backward from there, the line is leaving the disc.
  back = whole * along - part * length
  leaving_stays_out(across, up, -run, -rise, back, whole, limit * length * length)
}

proof fn stays_in_box(shape: Shape, box: Block, a: Point, b: Point, part: Int, whole: Int) {
  require whole > 0
  require match shape {
    :block(it) => box.left <= it.left and it.right <= box.right and it.top <= box.top
    :disc(it) => it.radius >= 0
      and box.left <= it.center.x - it.radius
      and it.center.x + it.radius <= box.right
      and it.center.y + it.radius <= box.top
  }

  claim if holds(shape, a, b, part, whole) { holds(:block(box), a, b, part, whole) }

  if shape is :disc(disc) and holds(shape, a, b, part, whole) {
    across = a.x * (whole - part) + b.x * part - disc.center.x * whole
    up = a.y * (whole - part) + b.y * part - disc.center.y * whole
    within_radius(across, up, disc.radius * whole)
  }
}

proof fn within_radius(x: Int, y: Int, radius: Int) {
  require radius >= 0 and square(x) + square(y) <= square(radius)
  claim -radius <= x <= radius and y <= radius
}

// A line that's said to miss a shape has no point in it, however thin the shape or long the line.
proof fn a_miss_never_touches(shape: Shape, a: Point, b: Point, part: Int, whole: Int) {
  require 0 <= part <= whole and whole > 0
  require shape.is_missed_by(a, b)
  claim not holds(shape, a, b, part, whole)

  match shape {
    :block(block) => block_is_untouched(block, a, b, part, whole)
    :disc(disc) => disc_is_untouched(disc, a, b, part, whole)
  }
}

proof fn block_is_untouched(block: Block, a: Point, b: Point, part: Int, whole: Int) {
  require 0 <= part <= whole and whole > 0
  require Shape.block(block).is_missed_by(a, b)
  claim not holds(:block(block), a, b, part, whole)

  x = a.x * (whole - part) + b.x * part
  y = a.y * (whole - part) + b.y * part
  prove min(a.x, b.x) * whole <= x <= max(a.x, b.x) * whole
  prove min(a.y, b.y) * whole <= y

  // Each top corner is on the same side of the line, whichever of its points we look from.
  (run, rise, depth) = (b.x - a.x, b.y - a.y, block.top * whole - y)
  prove cross(a, b, Point { x: block.left, y: block.top }) * whole
    == run * depth - rise * (block.left * whole - x)

  // The same goes for the right one.
  prove cross(a, b, Point { x: block.right, y: block.top }) * whole
    == run * depth - rise * (block.right * whole - x)
}

proof fn disc_is_untouched(disc: Disc, a: Point, b: Point, part: Int, whole: Int) {
  require 0 <= part <= whole and whole > 0
  require Shape.disc(disc).is_missed_by(a, b)
  claim not holds(:disc(disc), a, b, part, whole)

  (center, limit) = (disc.center, disc.radius * disc.radius)
  (run, rise) = (b.x - a.x, b.y - a.y)
  if dot(a, b, center) <= 0 {
    leaving_stays_out(a.x - center.x, a.y - center.y, run, rise, part, whole, limit)
  } else if dot(b, a, center) <= 0 {
    leaving_stays_out(b.x - center.x, b.y - center.y, -run, -rise, whole - part, whole, limit)
  } else {
    passing_stays_out(a.x - center.x, a.y - center.y, run, rise, part, whole, limit)
  }
}

spec fn square(n: Int) -> Int { n * n }

// In these two, the disc is at the origin, its squared radius is `limit`, and the line starts at
// (x, y).
proof fn leaving_stays_out(x: Int, y: Int, run: Int, rise: Int, part: Int, whole: Int, limit: Int) {
  require part >= 0 and whole > 0
  require x * x + y * y > limit and x * run + y * rise >= 0
  claim square(x * whole + run * part) + square(y * whole + rise * part) > limit * whole * whole
}

proof fn passing_stays_out(x: Int, y: Int, run: Int, rise: Int, part: Int, whole: Int, limit: Int) {
  require whole > 0
  require square(x * rise - y * run) > limit * (run * run + rise * rise)
  claim square(x * whole + run * part) + square(y * whole + rise * part) > limit * whole * whole

  (across, up) = (x * whole + run * part, y * whole + rise * part)
  beyond_the_foot(across, up, run, rise, limit * whole * whole)
}

// No point of a line is nearer to the origin than the foot of the perpendicular.
proof fn beyond_the_foot(x: Int, y: Int, run: Int, rise: Int, limit: Int) {
  require square(x * rise - y * run) > limit * (run * run + rise * rise)
  claim square(x) + square(y) > limit

  // Pythagoras splits the distance into a part across the line, and this part along it.
  prove square(x * run + y * rise) >= 0
}
