// Solves for the low and high arcs. A search proposes each tilt, and `judge` alone decides whether
// it's offered, so the rules hold whatever the search does.
import ./flight { Jet }
import ./geometry { Point, Shape, squared_distance }
import ./obstacles { Kind, Obstacle, clears, first_hit, until_stopped }
import ./paths { covers, end_of, up_to }
import ./scene { Scene }
import ./touching { a_miss_never_touches, holds }
import ./units { Degrees }

// Tilts go in tenths of a degree, so an arc counts as a hit within this many centimeters.
const hit_radius = 50

pub table Branch | label: Str {
  low            | "Low arc"
  high           | "High arc"
}

pub data Arc { tilt: Degrees, path: List<Point> }

// A blocked arc has its path only as far as the obstacle.
pub type Outcome =
  | offered(Arc)
  | blocked(Kind, List<Point>)
  | past_limit(Degrees)
  | out_of_range
  | no_room

pub fn Outcome.arc(self) -> Arc? {
  if self is :offered(arc) { arc } else { none }
}

// What the brief asks of an arc, with the fact that it's the real stream and reaches the target.
pub spec fn is_sound(arc: Arc, scene: Scene) -> Bool {
  scene.truck.lowest_tilt <= arc.tilt <= scene.truck.highest_tilt
    and clears(arc.path, scene.layout.obstacles)
    and arc.path == up_to(scene.stream(arc.tilt), scene.layout.aim.point())
    and squared_distance(end_of(arc.path), scene.layout.aim.point()) <= 50 * 50
}

// The harm to rule out is water inside something solid, at any point along a sound arc.
pub proof fn never_inside(
  arc: Arc,
  scene: Scene,
  obstacle: Obstacle,
  shape: Shape,
  step: Size,
  part: Int,
  whole: Int,
) {
  require is_sound(arc, scene)
  require scene.layout.obstacles.has(obstacle) and obstacle.shapes().has(shape)
  require 1 <= step < arc.path.size and 0 <= part <= whole and whole > 0
  claim not holds(shape, arc.path[step - 1], arc.path[step], part, whole)

  a_miss_never_touches(shape, arc.path[step - 1], arc.path[step], part, whole)
}

// A jet's paths at every whole degree, from straight down to straight up.
pub type Fan { paths: List<List<Point>> }

pub fn Fan.new(jet: Jet) -> Fan {
  Fan { paths: List.filled_by(181, i => jet.path(Degrees(i - 90))) }
}

pub fn solve(scene: Scene, branch: Branch) -> Outcome {
  claim if result is :offered(arc) { is_sound(arc, scene) }
  claim identical(result, solve_with(Fan(scene.jet()), scene, branch))

  solve_with(Fan(scene.jet()), scene, branch)
}

// This is for callers that solve many scenes with the same jet, and can share its fan.
pub fn solve_with(fan: Fan, scene: Scene, branch: Branch) -> Outcome {
  claim if result is :offered(arc) { is_sound(arc, scene) and scene.layout.has_room_for_truck() }

  if not scene.layout.has_room_for_truck() { return :no_room }
  target = scene.layout.aim_ahead()
  degree = fan.bracket(target, branch) else return :out_of_range
  judge(scene, refine(scene.jet(), target, branch, degree))
}

fn judge(scene: Scene, tilt: Degrees) -> Outcome {
  spec candidate = Arc { tilt, path: up_to(scene.stream(tilt), scene.layout.aim.point()) }
  claim (result is :offered(_)) == is_sound(candidate, scene)
  claim if result is :offered(arc) { arc == candidate }

  target = scene.layout.aim.point()
  path = up_to(scene.stream(tilt), target)
  if squared_distance(end_of(path), target) > hit_radius * hit_radius { return :out_of_range }
  if tilt < scene.truck.lowest_tilt or tilt > scene.truck.highest_tilt { return :past_limit(tilt) }
  if first_hit(path, scene.layout.obstacles) is some(hit) {
    return :blocked(hit.kind, until_stopped(path, scene.layout.obstacles))
  }

  :offered(Arc { tilt, path })
}

// As the nozzle rises, its stream sweeps out over the target, which is the low arc, and then draws
// back from it, which is the high one. This finds the whole degree just before that happens.
fn Fan.bracket(self, target: Point, branch: Branch) -> Degrees? {
  before = match branch {
    :low => (try @paths.find_where(path => covers(path, target))) - 1
    :high => try @paths.find_last_where(path => covers(path, target))
  }

  if 0 <= before < 180 { Degrees(before - 90) } else { none }
}

// Bisects that degree, and returns the tenth that comes nearest to the target.
fn refine(jet: Jet, target: Point, branch: Branch, degree: Degrees) -> Degrees {
  var below = degree, above = degree + 1
  while above - below > 0.1 {
    middle = Degrees.units((below.units + above.units) / 2)
    if covers(jet.path(middle), target) == (branch == :low) {
      above = middle
    } else {
      below = middle
    }
  }

  if squared_miss(jet, below, target) <= squared_miss(jet, above, target) { below } else { above }
}

fn squared_miss(jet: Jet, tilt: Degrees, target: Point) -> Int {
  squared_distance(end_of(up_to(jet.path(tilt), target)), target)
}
