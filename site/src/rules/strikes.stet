// Whether the stream can stop on an obstacle that isn't its target, while the nozzle stays still.
import ./geometry { Point, squared_distance }
import ./obstacles { Kind, Obstacle, clears, first_hit, stops_on }
import ./paths { end_of }
import ./puffs { Puff, puffs_in_a_knot, stream_in }
import ./scene { Gust, Scene, Weather }
import ./units { Degrees }

// The puff is 0 if it's the steady stream that strikes.
pub data Strike { puff: Puff, kind: Kind }

spec fn is_real(strike: Strike, scene: Scene, tilt: Degrees) -> Bool {
  (stream, obstacles) = (stream_in(scene, tilt, strike.puff), scene.layout.obstacles)
  any it in obstacles {
    it.kind == strike.kind
      and not scene.layout.is_target(it)
      and any step in 1..stream.size { stops_on(it, step, stream, obstacles) }
  }
}

// Whether the water gets all the way to the ground, or else stops on the target.
spec fn is_harmless(puff: Puff, scene: Scene, tilt: Degrees) -> Bool {
  (stream, obstacles) = (stream_in(scene, tilt, puff), scene.layout.obstacles)
  clears(stream, obstacles) or any it in obstacles {
    scene.layout.is_target(it)
      and any step in 1..stream.size { stops_on(it, step, stream, obstacles) }
  }
}

fn with_gust(scene: Scene, gust: Gust) -> Scene {
  Scene { ..scene, weather: Weather { ..scene.weather, gust } }
}

pub fn first_strike(scene: Scene, tilt: Degrees) -> Strike? {
  spec strongest = scene.weather.gust

  // There's no false alarm, and no silence when a gust of whole knots strikes.
  claim if result is some(strike) {
    strike.puff.abs() <= strongest * 64 and is_real(strike, scene, tilt)
  }

  claim if result is none {
    every knots in -strongest..=strongest { is_harmless(knots * 64, scene, tilt) }
  }

  // A gust is only blamed if the steady stream does no harm.
  claim result?.puff == 0 or is_harmless(0, scene, tilt)

  // The search is told the gusts' strength only as the place to stop.
  strike_up_to(with_gust(scene, 0), tilt, scene.weather.gust)
}

// The harm to rule out is that worse weather looks safer.
pub proof fn stronger_gusts_keep_a_warning(scene: Scene, tilt: Degrees, stronger: Gust) {
  require stronger >= scene.weather.gust
  claim if first_strike(scene, tilt) returns some(_)
      and first_strike(with_gust(scene, stronger), tilt) returns later {
    later is not none
  }
}

// What became of the stream in one gust. `target` is the one that it stopped on, if any.
data Trial {
  puff: Puff,
  end: Point,
  strike: Strike? = none,
  target: Obstacle? = none,
  is_graze: Bool = false,
}

fn trial(scene: Scene, tilt: Degrees, puff: Puff) -> Trial {
  claim result.puff == puff
  claim if result.strike is none { is_harmless(puff, scene, tilt) }
  claim if result.strike is some(strike) { strike.puff == puff and is_real(strike, scene, tilt) }

  // Targets go last, so that water on a roof that another obstacle shares is a strike.
  obstacles = scene.layout.obstacles.sorted_by(it => scene.layout.is_target(it))
  stream = stream_in(scene, tilt, puff)
  hit = first_hit(stream, obstacles) else return Trial { puff, end: end_of(stream) }
  prove stops_on(hit.obstacle, hit.step, stream, scene.layout.obstacles)
  if scene.layout.is_target(hit.obstacle) {
    is_graze = hit.obstacle.is_barely_entered_by(stream[hit.step - 1..])
    return Trial { puff, end: hit.place, target: hit.obstacle, is_graze }
  }

  Trial { puff, end: hit.place, strike: Strike { puff, kind: hit.obstacle.kind } }
}

// Whether no strike is found on the way to a gust of so many knots, from a knot weaker.
spec fn is_safe_to(knots: Int, scene: Scene, tilt: Degrees) -> Bool {
  if knots == 0 { return trial(scene, tilt, 0).strike is none }
  weaker = if knots > 0 { knots - 1 } else { knots + 1 }
  strike_between(scene, tilt, trial(scene, tilt, weaker * 64), trial(scene, tilt, knots * 64))
    is none
}

// Works outward from the steady wind a knot at a time, so it names what the weakest gust strikes.
fn strike_up_to(scene: Scene, tilt: Degrees, strongest: Gust) -> Strike? {
  claim (result is none) == every knots in -strongest..=strongest { is_safe_to(knots, scene, tilt) }
  claim if result is some(strike) {
    strike.puff.abs() <= strongest * 64 and is_real(strike, scene, tilt)
  }

  claim result?.puff == 0 or is_harmless(0, scene, tilt)

  var against = trial(scene, tilt, 0)
  if against.strike is some(strike) { return strike }
  var behind = against
  for knots in 1..strongest + 1 {
    invariant against == trial(scene, tilt, (1 - knots) * 64)
      and behind == trial(scene, tilt, (knots - 1) * 64)
    invariant every done in 1 - knots..knots { is_safe_to(done, scene, tilt) }

    next_against = trial(scene, tilt, -knots * puffs_in_a_knot)
    if strike_between(scene, tilt, against, next_against) is some(strike) { return strike }
    next_behind = trial(scene, tilt, knots * puffs_in_a_knot)
    if strike_between(scene, tilt, behind, next_behind) is some(strike) { return strike }
    (against, behind) = (next_against, next_behind)
  }

  none
}

// A fence can stand between the streams of two whole knots. So where an obstacle is near the ends
// of two streams, or water may slip past the target, this tries the gust that's halfway between.
fn strike_between(scene: Scene, tilt: Degrees, weaker: Trial, stronger: Trial) -> Strike? {
  claim if stronger.strike is not none { result == stronger.strike }
  claim if stronger.strike is none and result is some(strike) {
    strike.puff.abs() <= max(weaker.puff.abs(), stronger.puff.abs())
      and is_real(strike, scene, tilt)
  }

  if stronger.strike is not none or (stronger.puff - weaker.puff).abs() < 2 {
    return stronger.strike
  }

  (a, b) = (weaker.end, stronger.end)
  margin = ((b.x - a.x).abs() + (b.y - a.y).abs()) / 2
  near = scene.layout.obstacles.filter(it => not it.is_missed_widely_by(a, b, margin))
  if near.all(it => scene.layout.is_target(it)) and not may_slip(weaker, stronger) { return none }

  middle = trial(scene, tilt, (weaker.puff + stronger.puff) / 2)
  strike_between(scene, tilt, weaker, middle) else strike_between(scene, tilt, middle, stronger)
}

// Whether water could get past a target between two streams, though one or both stop on it. It can
// go between two targets, skim a roof whose two ends they hit, or clear an edge that they graze.
fn may_slip(one: Trial, other: Trial) -> Bool {
  one.target != other.target
    or (one.target is not none and squared_distance(one.end, other.end) > 100 * 100)
    or one.is_graze
    or other.is_graze
}
