// Solves for the low and high arcs. A search proposes each tilt, and `judge` alone decides whether
// it's offered, so the rules hold whatever the search does.
import ./flight { Jet }
import ./geometry { Point, Shape, squared_distance }
import ./obstacles { Kind, Obstacle, clears, first_hit, gets_to, runs_into }
import ./paths { Ray, covers, end_of, squared_miss, up_to }
import ./scene { Scene }
import ./touching { a_missed_obstacle_is_untouched, holds, is_past, is_untouched_before }
import ./units { Degrees }

// Tilts go in tenths of a degree, so an arc counts as a hit within this many centimeters.
const hit_radius = 50

// A stream that never sweeps over the target has to come this near, which is half of the step by
// which a landing point moves.
const graze_radius = 5

pub table Branch | label: Str {
  low            | "Low arc"
  high           | "High arc"
}

pub data Arc { tilt: Degrees, path: List<Point> }

// A blocked arc has its path only as far as the obstacle.
pub type Outcome =
  | offered(Arc)
  | blocked(Kind, List<Point>)
  | past_limit(Degrees)
  | out_of_range
  | no_room

pub fn Outcome.arc(self) -> Arc? {
  if self is :offered(arc) { arc } else { none }
}

// What the brief asks of an arc, with the fact that it's the real stream and reaches the target.
pub spec fn is_sound(arc: Arc, scene: Scene) -> Bool {
  scene.truck.lowest_tilt <= arc.tilt <= scene.truck.highest_tilt
    and clears(arc.path, scene.layout.obstacles)
    and gets_there(arc.tilt, scene)
    and (scene.layout.aim.y > 0 or clears(scene.stream(arc.tilt), scene.layout.obstacles))
    and arc.path == up_to(scene.stream(arc.tilt), scene.layout.aim.point())
    and squared_distance(end_of(arc.path), scene.layout.aim.point()) <= 50 * 50
}

// Whether the reason that's given for a refusal is true. That a target is out of range rests on the
// search, and is only tested.
spec fn is_truthful(outcome: Outcome, scene: Scene) -> Bool {
  match outcome {
    :no_room => not scene.layout.has_room_for_truck()
    :past_limit(tilt) => not is_within_limits(tilt, scene) and reaches(tilt, scene)
    :blocked(kind, _) => any tilt: Degrees { is_blocked_by(kind, tilt, scene) }
    :offered(_) | :out_of_range => true
  }
}

spec fn is_blocked_by(kind: Kind, tilt: Degrees, scene: Scene) -> Bool {
  is_within_limits(tilt, scene)
    and reaches(tilt, scene)
    and (runs_into(path_at(tilt, scene), scene.layout.obstacles, kind)
      or ((scene.layout.aim.y == 0 or not gets_there(tilt, scene))
        and runs_into(scene.stream(tilt), scene.layout.obstacles, kind)))
}

spec fn gets_there(tilt: Degrees, scene: Scene) -> Bool {
  gets_to(scene.stream(tilt), scene.layout.aim.point(), scene.layout.obstacles)
}

spec fn is_within_limits(tilt: Degrees, scene: Scene) -> Bool {
  scene.truck.lowest_tilt <= tilt <= scene.truck.highest_tilt
}

spec fn path_at(tilt: Degrees, scene: Scene) -> List<Point> {
  up_to(scene.stream(tilt), scene.layout.aim.point())
}

spec fn reaches(tilt: Degrees, scene: Scene) -> Bool {
  squared_distance(end_of(path_at(tilt, scene)), scene.layout.aim.point()) <= 50 * 50
}

// The harm to rule out is water inside something solid, at any point along a sound arc.
pub proof fn never_inside(
  arc: Arc,
  scene: Scene,
  obstacle: Obstacle,
  shape: Shape,
  step: Size,
  part: Int,
  whole: Int,
) {
  require is_sound(arc, scene)
  require scene.layout.obstacles.has(obstacle) and obstacle.shapes().has(shape)
  require 1 <= step < arc.path.size and 0 <= part <= whole and whole > 0
  claim not holds(shape, arc.path[step - 1], arc.path[step], part, whole)

  a_missed_obstacle_is_untouched(obstacle, shape, arc.path[step - 1], arc.path[step], part, whole)
}

// The same goes for the water itself, with no rounding. Wherever an offered arc's steady stream
// touches something solid, it's beyond the arc's last step, or has the landing point behind it.
pub proof fn gets_there_first(
  scene: Scene,
  branch: Branch,
  obstacle: Obstacle,
  shape: Shape,
  step: Size,
  part: Int,
  whole: Int,
) {
  require scene.layout.obstacles.has(obstacle) and obstacle.shapes().has(shape)
  require step >= 1 and 0 <= part <= whole and whole > 0
  claim if solve(scene, branch) returns :offered(arc) and step < arc.path.size {
    (a, b) = (scene.stream(arc.tilt)[step - 1], scene.stream(arc.tilt)[step])
    not holds(shape, a, b, part, whole)
      or (step == arc.path.size - 1 and is_past(scene.layout.aim.point(), a, b, part, whole))
  }

  if solve(scene, branch) is :offered(arc) and step < arc.path.size {
    (aim, stream) = (scene.layout.aim.point(), scene.stream(arc.tilt))
    (a, b) = (stream[step - 1], stream[step])
    if step < arc.path.size - 1 {
      a_missed_obstacle_is_untouched(obstacle, shape, a, b, part, whole)
    } else if not is_past(aim, a, b, part, whole) {
      is_untouched_before(aim, obstacle, shape, a, b, part, whole)
    }
  }
}

// Water that's aimed at the ground has to get there, and not just pass near the landing point.
pub proof fn lands_unhindered(scene: Scene, branch: Branch) {
  require scene.layout.aim.y == 0
  claim if solve(scene, branch) returns :offered(arc) {
    clears(scene.stream(arc.tilt), scene.layout.obstacles)
  }
}

// A jet's paths at every whole degree, from straight down to straight up.
pub type Fan { rays: List<Ray> }

pub fn Fan.new(jet: Jet) -> Fan {
  Fan { rays: List.filled_by(181, i => Ray(jet.path(Degrees(i - 90)))) }
}

pub fn solve(scene: Scene, branch: Branch) -> Outcome {
  claim if result is :offered(arc) { is_sound(arc, scene) }
  claim identical(result, solve_with(Fan(scene.jet()), scene, branch))

  solve_with(Fan(scene.jet()), scene, branch)
}

// The two arcs are never swapped. At the limit of the stream's reach, they can be the same.
pub proof fn low_is_lower(scene: Scene) {
  claim if solve(scene, :low) returns :offered(low) and solve(scene, :high) returns :offered(high) {
    low.tilt <= high.tilt
  }
}

// This is for callers that solve many scenes with the same jet, and can share its fan.
pub fn solve_with(fan: Fan, scene: Scene, branch: Branch) -> Outcome {
  claim if result is :offered(arc) { is_sound(arc, scene) and scene.layout.has_room_for_truck() }
  claim is_truthful(result, scene)

  if not scene.layout.has_room_for_truck() { return :no_room }
  tilt = fan.search(scene.jet(), scene.layout.aim_ahead(), branch) else return :out_of_range
  judge(scene, tilt)
}

fn judge(scene: Scene, tilt: Degrees) -> Outcome {
  spec candidate = Arc { tilt, path: up_to(scene.stream(tilt), scene.layout.aim.point()) }
  claim (result is :offered(_)) == is_sound(candidate, scene)
  claim if result is :offered(arc) { arc == candidate }
  claim is_truthful(result, scene)

  (target, stream) = (scene.layout.aim.point(), scene.stream(tilt))
  path = up_to(stream, target)
  if squared_distance(end_of(path), target) > hit_radius * hit_radius { return :out_of_range }
  if not scene.truck.can_tilt_to(tilt) { return :past_limit(tilt) }

  // A shallow stream is still in the air where it passes nearest to a point on the ground.
  obstacles = scene.layout.obstacles
  if gets_to(stream, target, obstacles) and (target.y > 0 or first_hit(stream, obstacles) is none) {
    return :offered(Arc { tilt, path })
  }

  // A blocked arc is traced to the very hit that blocks it, since it's there to show the reason.
  if first_hit(path, obstacles) is some(hit) {
    prove is_blocked_by(hit.obstacle.kind, tilt, scene)
    return :blocked(hit.obstacle.kind, hit.cut(path))
  }

  // The arc is clear as it's drawn, so the hit is on the water's own stream. That either clips a
  // corner that the arc's rounded end misses, or is stopped on its way down to the ground.
  prove not clears(stream, obstacles)
  hit = first_hit(stream, obstacles) else panic("the arc or its stream hits something")
  prove is_blocked_by(hit.obstacle.kind, tilt, scene)
  :blocked(hit.obstacle.kind, hit.cut(stream))
}

// As the nozzle rises, its stream sweeps out over the target, which is the low arc, and then draws
// back from it, which is the high one.
fn Fan.search(self, jet: Jet, target: Point, branch: Branch) -> Degrees? {
  over = outermost_over(@rays, target, branch)
    else return search_closely(jet, target, branch, try @nearest_degree(target))

  before = if branch == :low { over - 1 } else { over }
  if 0 <= before < 180 { @refine(jet, target, branch, before) } else { none }
}

fn outermost_over(rays: [Ray], target: Point, branch: Branch) -> Size? {
  match branch {
    :low => rays.find_where(ray => ray.covers(target))
    :high => rays.find_last_where(ray => ray.covers(target))
  }
}

// The whole degree whose stream comes nearest to the target, if any is within about a meter.
fn Fan.nearest_degree(self, target: Point) -> Degrees? {
  near = List.filled_by(@rays.size, i => i).filter(i => @rays[i].may_come_within(target, 100))
  Degrees((try near.min_by(i => squared_miss(@rays[i].path, target))) - 90)
}

// Both arcs can lie between two whole degrees. That happens at the limit of the stream's reach, and
// well inside it too, where a headwind blows the stream back along its own line. The two can even
// lie between two tenths, and then they're one arc, which grazes the target.
fn search_closely(jet: Jet, target: Point, branch: Branch, degree: Degrees) -> Degrees? {
  first = degree.clamp(-89, 89) - 1
  rays = List.filled_by(21, i => Ray(jet.path(first + Degrees.units(i))))
  if outermost_over(rays, target, branch) is some(over) {
    below = first + Degrees.units(if branch == :low { over - 1 } else { over })
    above = below + 0.1
    return if is_nearer(jet.path(above), jet.path(below), target) { above } else { below }
  }

  misses = rays.map(ray => squared_miss(ray.path, target))
  least = try misses.min()
  if least > graze_radius * graze_radius { return none }
  first + Degrees.units(try misses.find(least))
}

// Bisects the degree between this ray and the next, and returns the tenth that comes nearest to the
// target.
fn Fan.refine(self, jet: Jet, target: Point, branch: Branch, index: Size) -> Degrees {
  claim Degrees(index - 90) <= result <= Degrees(index - 89)

  var below = Degrees(index - 90), below_path = @rays[index].path
  var above = Degrees(index - 89), above_path = @rays[index + 1].path
  while above - below > 0.1 {
    middle = Degrees.units((below.units + above.units) / 2)
    path = jet.path(middle)
    if covers(path, target) == (branch == :low) {
      (above, above_path) = (middle, path)
    } else {
      (below, below_path) = (middle, path)
    }
  }

  if is_nearer(above_path, below_path, target) { above } else { below }
}

fn is_nearer(path: [Point], other: [Point], target: Point) -> Bool {
  squared_miss(path, target) < squared_miss(other, target)
}
