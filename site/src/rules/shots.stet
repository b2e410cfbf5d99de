// Where the water goes at a given tilt in the steady wind, and what's said of it. This judges both
// a trainee's shot in a test and a held tilt.
import ./aiming { solve }
import ./arcs { Branch }
import ./geometry { Point }
import ./obstacles { Kind, clears, first_hit, gets_to, runs_into, stops_on }
import ./paths { end_of, squared_miss }
import ./scene { Scene }
import ./units { Degrees, Meters }

// A shot hits within so many centimeters of a landing point.
const ground_radius = 200
const raised_radius = 100

// `short` and `long` are for a point on the ground, and `missed` is for a raised one.
pub type Effect = hit | stopped(Kind) | short(Meters) | long(Meters) | missed(Meters)

// The trace goes as far as where the water stops.
pub data Shot { tilt: Degrees, trace: List<Point>, effect: Effect }

pub fn shoot(scene: Scene, tilt: Degrees) -> Shot {
  // The trace is the steady stream, up to the first step that takes it into an obstacle.
  spec stream = scene.stream(tilt)
  spec last = result.trace.size - 1
  claim if clears(stream, scene.layout.obstacles) {
    result.trace == stream
  } else {
    result.trace[..last] == stream[..last] and any obstacle in scene.layout.obstacles {
      stops_on(obstacle, last, stream, scene.layout.obstacles)
    }
  }

  Shot { tilt, trace: scene.stream_until_stopped(tilt), effect: effect_of(scene, tilt) }
}

// The harm to rule out is that the page's own answer is marked wrong. That an arc to the ground
// comes down within 2 m rests on the search, and is only tested.
pub proof fn an_offered_arc_gets_there(scene: Scene, branch: Branch) {
  claim if solve(scene, branch) returns :offered(arc) and shoot(scene, arc.tilt) returns shot {
    if scene.layout.aim.y > 0 { shot.effect == :hit } else { shot.effect is not :stopped(_) }
  }
}

// Whether the effect is that of water that comes down so many centimeters past the landing point.
spec fn is_measured(effect: Effect, beyond: Int) -> Bool {
  match effect {
    :hit => -200 <= beyond <= 200
    :short(meters) => beyond < -200 and 0 <= meters.units * 10 + beyond < 10
    :long(meters) => beyond > 200 and 0 <= meters.units * 10 - beyond < 10
    :stopped(_) | :missed(_) => false
  }
}

fn effect_of(scene: Scene, tilt: Degrees) -> Effect {
  claim if result is :stopped(kind) { runs_into(scene.stream(tilt), scene.layout.obstacles, kind) }
  claim if scene.layout.aim.y == 0 and result is not :stopped(_) {
    clears(scene.stream(tilt), scene.layout.obstacles)
      and is_measured(
        result,
        (end_of(scene.stream(tilt)).x - scene.layout.aim.point().x) * scene.layout.facing(),
      )
  }

  (aim, stream) = (scene.layout.aim.point(), scene.stream(tilt))
  if aim.y > 0 and comes_near(scene, tilt) { return :hit }
  if first_hit(stream, scene.layout.obstacles) is some(hit) { return :stopped(hit.obstacle.kind) }
  if aim.y > 0 { return :missed(rounded_up(miss(stream, aim))) }

  beyond = (end_of(stream).x - aim.x) * scene.layout.facing()
  if beyond.abs() <= ground_radius { return :hit }
  if beyond < 0 { :short(rounded_up(-beyond)) } else { :long(rounded_up(beyond)) }
}

// Whether the water gets near enough to a raised landing point before it stops.
fn comes_near(scene: Scene, tilt: Degrees) -> Bool {
  (aim, stream) = (scene.layout.aim.point(), scene.stream(tilt))

  // Cutting a stream rounds its last step, which can move it. So one that gets to the point is left
  // whole, and is measured just as an offered arc is.
  is_clear = gets_to(stream, aim, scene.layout.obstacles)
  measured = if is_clear { stream } else { scene.layout.until_stopped(stream) }
  squared_miss(measured, aim) <= raised_radius * raised_radius
}

// How near the path passes the point, rounded up to a centimeter.
fn miss(path: [Point], point: Point) -> Int {
  square = squared_miss(path, point)
  root = square.isqrt()
  if root * root == square { root } else { root + 1 }
}

fn rounded_up(centimeters: Int) -> Meters { Meters.units(centimeters.ceil_div(10)) }
