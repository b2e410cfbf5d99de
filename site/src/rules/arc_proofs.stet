// What follows from aiming.stet's claims, said as the harms that can't happen.
import ./aiming { solve }
import ./arcs { Arc, Branch, is_sound }
import ./geometry { Shape }
import ./obstacles { Obstacle, clears }
import ./scene { Scene }
import ./touching { a_missed_obstacle_is_untouched, holds, is_past, is_untouched_before }

// The harm to rule out is water inside something solid, at any point along a sound arc.
pub proof fn never_inside(
  arc: Arc,
  scene: Scene,
  obstacle: Obstacle,
  shape: Shape,
  step: Size,
  part: Int,
  whole: Int,
) {
  require is_sound(arc, scene)
  require scene.layout.obstacles.has(obstacle) and obstacle.shapes().has(shape)
  require 1 <= step < arc.path.size and 0 <= part <= whole and whole > 0
  claim not holds(shape, arc.path[step - 1], arc.path[step], part, whole)

  a_missed_obstacle_is_untouched(obstacle, shape, arc.path[step - 1], arc.path[step], part, whole)
}

// The same goes for the water itself, with no rounding. Wherever an offered arc's steady stream
// touches something solid, it's beyond the arc's last step, or has the landing point behind it.
pub proof fn gets_there_first(
  scene: Scene,
  branch: Branch,
  obstacle: Obstacle,
  shape: Shape,
  step: Size,
  part: Int,
  whole: Int,
) {
  require scene.layout.obstacles.has(obstacle) and obstacle.shapes().has(shape)
  require step >= 1 and 0 <= part <= whole and whole > 0
  claim if solve(scene, branch) returns :offered(arc) and step < arc.path.size {
    (a, b) = (scene.stream(arc.tilt)[step - 1], scene.stream(arc.tilt)[step])
    not holds(shape, a, b, part, whole)
      or (step == arc.path.size - 1 and is_past(scene.layout.aim.point(), a, b, part, whole))
  }

  if solve(scene, branch) is :offered(arc) and step < arc.path.size {
    (aim, stream) = (scene.layout.aim.point(), scene.stream(arc.tilt))
    (a, b) = (stream[step - 1], stream[step])
    if step < arc.path.size - 1 {
      a_missed_obstacle_is_untouched(obstacle, shape, a, b, part, whole)
    } else if not is_past(aim, a, b, part, whole) {
      is_untouched_before(aim, obstacle, shape, a, b, part, whole)
    }
  }
}

// Water that's aimed at the ground has to get there, and not just pass near the landing point.
pub proof fn lands_unhindered(scene: Scene, branch: Branch) {
  require scene.layout.aim.y == 0
  claim if solve(scene, branch) returns :offered(arc) {
    clears(scene.stream(arc.tilt), scene.layout.obstacles)
  }
}

// The two arcs are never swapped. At the limit of the stream's reach, they can be the same.
pub proof fn low_is_lower(scene: Scene) {
  claim if solve(scene, :low) returns :offered(low) and solve(scene, :high) returns :offered(high) {
    low.tilt <= high.tilt
  }
}
