// An arc, what can become of one, and what it takes for the page's answer to be true. The spec
// functions here repeat aiming.stet's judging on purpose, since they're what it's proved against.
import ./geometry { Point, squared_distance }
import ./obstacles { Kind, clears, gets_to, runs_into }
import ./paths { end_of, up_to }
import ./scene { Scene }
import ./units { Degrees }

pub table Branch | label: Str {
  low            | "Low arc"
  high           | "High arc"
}

pub data Arc { tilt: Degrees, path: List<Point> }

// A blocked arc has its path only as far as the obstacle.
pub type Outcome =
  | offered(Arc)
  | blocked(Kind, List<Point>)
  | past_limit(Degrees)
  | out_of_range
  | no_room

pub fn Outcome.arc(self) -> Arc? {
  if self is :offered(arc) { arc } else { none }
}

// What the brief asks of an arc, with the fact that it's the real stream and reaches the target.
pub spec fn is_sound(arc: Arc, scene: Scene) -> Bool {
  scene.truck.lowest_tilt <= arc.tilt <= scene.truck.highest_tilt
    and clears(arc.path, scene.layout.obstacles)
    and gets_there(arc.tilt, scene)
    and (scene.layout.aim.y > 0 or clears(scene.stream(arc.tilt), scene.layout.obstacles))
    and arc.path == up_to(scene.stream(arc.tilt), scene.layout.aim.point())
    and squared_distance(end_of(arc.path), scene.layout.aim.point()) <= 50 * 50
}

// Whether the reason that's given for a refusal is true. That a target is out of range rests on the
// search, and is only tested.
pub spec fn is_truthful(outcome: Outcome, scene: Scene) -> Bool {
  match outcome {
    :no_room => not scene.layout.has_room_for_truck()
    :past_limit(tilt) => not is_within_limits(tilt, scene) and reaches(tilt, scene)
    :blocked(kind, _) => any tilt: Degrees { is_blocked_by(kind, tilt, scene) }
    :offered(_) | :out_of_range => true
  }
}

pub spec fn is_blocked_by(kind: Kind, tilt: Degrees, scene: Scene) -> Bool {
  is_within_limits(tilt, scene)
    and reaches(tilt, scene)
    and (runs_into(path_at(tilt, scene), scene.layout.obstacles, kind)
      or ((scene.layout.aim.y == 0 or not gets_there(tilt, scene))
        and runs_into(scene.stream(tilt), scene.layout.obstacles, kind)))
}

spec fn gets_there(tilt: Degrees, scene: Scene) -> Bool {
  gets_to(scene.stream(tilt), scene.layout.aim.point(), scene.layout.obstacles)
}

spec fn is_within_limits(tilt: Degrees, scene: Scene) -> Bool {
  scene.truck.lowest_tilt <= tilt <= scene.truck.highest_tilt
}

spec fn path_at(tilt: Degrees, scene: Scene) -> List<Point> {
  up_to(scene.stream(tilt), scene.layout.aim.point())
}

spec fn reaches(tilt: Degrees, scene: Scene) -> Bool {
  squared_distance(end_of(path_at(tilt, scene)), scene.layout.aim.point()) <= 50 * 50
}
