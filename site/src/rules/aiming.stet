// Solves for the low and high arcs. A search proposes each tilt, and `judge` alone decides whether
// it's offered, so the rules hold whatever the search does.
import ./arcs { Arc, Branch, Outcome, is_blocked_by, is_sound, is_truthful }
import ./fan { Fan }
import ./geometry { squared_distance }
import ./obstacles { clears, first_hit, gets_to }
import ./paths { end_of, up_to }
import ./scene { Scene }
import ./units { Degrees }

// Tilts go in tenths of a degree, so an arc counts as a hit within this many centimeters.
const hit_radius = 50

pub fn solve(scene: Scene, branch: Branch) -> Outcome {
  claim if result is :offered(arc) { is_sound(arc, scene) }
  claim identical(result, solve_with(Fan(scene.jet()), scene, branch))

  solve_with(Fan(scene.jet()), scene, branch)
}

// This is for callers that solve many scenes with the same jet, and can share its fan.
pub fn solve_with(fan: Fan, scene: Scene, branch: Branch) -> Outcome {
  claim if result is :offered(arc) { is_sound(arc, scene) and scene.layout.has_room_for_truck() }
  claim is_truthful(result, scene)

  if not scene.layout.has_room_for_truck() { return :no_room }
  tilt = fan.search(scene.jet(), scene.layout.aim_ahead(), branch) else return :out_of_range
  judge(scene, tilt)
}

fn judge(scene: Scene, tilt: Degrees) -> Outcome {
  spec candidate = Arc { tilt, path: up_to(scene.stream(tilt), scene.layout.aim.point()) }
  claim (result is :offered(_)) == is_sound(candidate, scene)
  claim if result is :offered(arc) { arc == candidate }
  claim is_truthful(result, scene)

  (target, stream) = (scene.layout.aim.point(), scene.stream(tilt))
  path = up_to(stream, target)
  if squared_distance(end_of(path), target) > hit_radius * hit_radius { return :out_of_range }
  if not scene.truck.can_tilt_to(tilt) { return :past_limit(tilt) }

  // A shallow stream is still in the air where it passes nearest to a point on the ground.
  obstacles = scene.layout.obstacles
  if gets_to(stream, target, obstacles) and (target.y > 0 or first_hit(stream, obstacles) is none) {
    return :offered(Arc { tilt, path })
  }

  // A blocked arc is traced to the very hit that blocks it, since it's there to show the reason.
  if first_hit(path, obstacles) is some(hit) {
    prove is_blocked_by(hit.obstacle.kind, tilt, scene)
    return :blocked(hit.obstacle.kind, hit.cut(path))
  }

  // The arc is clear as it's drawn, so the hit is on the water's own stream. That either clips a
  // corner that the arc's rounded end misses, or is stopped on its way down to the ground.
  prove not clears(stream, obstacles)
  hit = first_hit(stream, obstacles) else panic("the arc or its stream hits something")
  prove is_blocked_by(hit.obstacle.kind, tilt, scene)
  :blocked(hit.obstacle.kind, hit.cut(stream))
}
