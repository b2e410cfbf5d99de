// The things on the training ground that a stream has to clear.
import json { Json }
import ./geometry { Block, Centimeters, Disc, Point, Shape, squared_distance }
import ./paths { up_to }

pub const ground_length = 120

// A step of a stream is about 3 m at most, so a part of one is about a centimeter.
const parts_in_a_step = 256

// A place on the ground, in meters from its left end.
pub type Mark = Int where 0 <= it <= ground_length

pub type Extent = Int where 0 <= it <= 2000

// Sizes are in centimeters. A fuselage is seen end on, as a round hull on a stand.
pub table Kind   | label: Str       | width: Extent | height: Extent | is_fuselage: Bool {
  fuselage       | "fuselage"       | 600           | 800            | true
  small_fuselage | "small fuselage" | 380           | 520            | true
  container      | "container"      | 600           | 260            | false
  fence          | "blast fence"    | 60            | 600            | false
  tower          | "drill tower"    | 500           | 1400           | false
}

pub Kind is Json

pub data Obstacle is Json { kind: Kind, at: Mark }

pub fn Obstacle.left(self) -> Int { @at * 100 - @kind.width / 2 }
pub fn Obstacle.right(self) -> Int { @at * 100 + @kind.width / 2 }

// The page draws these same shapes, so what looks solid is solid.
pub fn Obstacle.shapes(self) -> List<Shape> {
  if not @kind.is_fuselage {
    return [:block(Block { left: @left(), right: @right(), top: @kind.height })]
  }

  radius = @kind.width / 2
  center = Point { x: @at * 100, y: @kind.height - radius }
  stand = Block { left: center.x - radius / 2, right: center.x + radius / 2, top: center.y }
  [:block(stand), :disc(Disc { center, radius })]
}

pub fn Obstacle.is_missed_by(self, a: Point, b: Point) -> Bool {
  @is_far_from(a, b) or @shapes().all(shape => shape.is_missed_by(a, b))
}

pub fn Obstacle.is_missed_before(self, point: Point, a: Point, b: Point) -> Bool {
  @is_far_from(a, b) or @shapes().all(shape => shape.is_missed_before(point, a, b))
}

pub fn Obstacle.is_missed_widely_by(self, a: Point, b: Point, margin: Centimeters) -> Bool {
  @shapes().all(shape => shape.grown(margin).is_missed_by(a, b))
}

// Whether the path goes no more than 2 cm deep, which rounding alone could account for.
pub fn Obstacle.is_barely_entered_by(self, path: [Point]) -> Bool {
  for i in 1..path.size {
    if not @is_missed_widely_by(path[i - 1], path[i], -2) { return false }
  }

  true
}

// Most steps of a stream are wholly above an obstacle or to one side, which is quick to see.
pub fn Obstacle.is_far_from(self, a: Point, b: Point) -> Bool {
  min(a.y, b.y) > @kind.height or max(a.x, b.x) < @left() or min(a.x, b.x) > @right()
}

pub spec fn clears(path: [Point], obstacles: [Obstacle]) -> Bool {
  every i in 1..path.size {
    every obstacle in obstacles { obstacle.is_missed_by(path[i - 1], path[i]) }
  }
}

pub spec fn runs_into(path: [Point], obstacles: [Obstacle], kind: Kind) -> Bool {
  any i in 1..path.size {
    any obstacle in obstacles {
      obstacle.kind == kind and not obstacle.is_missed_by(path[i - 1], path[i])
    }
  }
}

// Whether the path clears everything until that step, which takes it into the obstacle.
pub spec fn stops_on(obstacle: Obstacle, step: Int, path: [Point], obstacles: [Obstacle]) -> Bool {
  obstacles.has(obstacle)
    and 1 <= step < path.size
    and not obstacle.is_missed_by(path[step - 1], path[step])
    and every i in 1..step {
      every it in obstacles { it.is_missed_by(path[i - 1], path[i]) }
    }
}

// On its way to the point at `step`, the path runs into the obstacle at `place`.
pub data Hit { obstacle: Obstacle, step: Size, place: Point }

// The path that made this hit, as far as the obstacle.
pub fn Hit.cut(self, path: [Point]) -> List<Point> { path[..@step] + [@place] }

// Of two obstacles that share the surface that's hit, this gives the one that's listed first.
pub fn first_hit(path: [Point], obstacles: [Obstacle]) -> Hit? {
  claim (result is none) == clears(path, obstacles)
  claim if result is some(hit) {
    stops_on(hit.obstacle, hit.step, path, obstacles)
      and runs_into(path, obstacles, hit.obstacle.kind)
  }

  for step in 1..path.size {
    (a, b) = (path[step - 1], path[step])
    if obstacles.all(it => it.is_missed_by(a, b)) { continue }

    // A step is long enough to go through a fence and into what stands behind it.
    struck = obstacles.filter(it => not it.is_missed_by(a, b))
    first = struck.min_by(it => squared_distance(a, it.contact(a, b))) else panic("one is struck")
    return Hit { obstacle: first, step, place: first.contact(a, b) }
  }

  none
}

// Whether the path gets to where it's nearest to the point without touching an obstacle.
pub fn gets_to(path: [Point], point: Point, obstacles: [Obstacle]) -> Bool {
  // Nothing that's beyond the step on which it passes the point can count against it.
  spec passed = up_to(path, point)
  claim if clears(passed, obstacles) and clears(path[..passed.size], obstacles) { result }

  approach = up_to(path, point)
  (a, b) = (path[approach.size - 2], path[approach.size - 1])

  // The approach's end is rounded, which can lift its last step off a corner that the path clips.
  first_hit(approach, obstacles) is none and obstacles.all(it => it.is_missed_before(point, a, b))
}

// Where the line from a to b, which has to hit the obstacle, first comes within 2 cm of it.
fn Obstacle.contact(self, a: Point, b: Point) -> Point {
  var outside = 0, beyond = parts_in_a_step
  while beyond - outside > 1 {
    middle = (outside + beyond) / 2

    // Without the margin, rounding could take the line off a corner that it only clips.
    if @is_missed_widely_by(a, part_way(a, b, middle), 2) {
      outside = middle
    } else {
      beyond = middle
    }
  }

  part_way(a, b, beyond)
}

fn part_way(a: Point, b: Point, parts: Int) -> Point {
  Point {
    x: a.x + (b.x - a.x) * parts / parts_in_a_step,
    y: a.y + (b.y - a.y) * parts / parts_in_a_step,
  }
}
