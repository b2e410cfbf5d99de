// Whether a gust can put the stream on an obstacle while the nozzle is held still.
import ./aiming { hit_radius }
import ./geometry { Point, squared_distance }
import ./obstacles { Kind, clears, first_hit, runs_into }
import ./paths { down_to, end_of, up_to }
import ./scene { Gust, Scene, Weather }
import ./units { Degrees }

const puffs_in_a_knot = 64

// A gust from behind the truck, in sixty-fourths of a knot. One from ahead is negative.
pub type Puff = Int where -15 * puffs_in_a_knot <= it <= 15 * puffs_in_a_knot

pub data Strike { puff: Puff, kind: Kind }

// For a landing point on the ground, what counts is where the water comes down. For one above it,
// it's how near the water passes.
pub fn as_far_as(take stream: List<Point>, target: Point) -> List<Point> {
  if target.y == 0 { stream } else { up_to(stream, target) }
}

// The part of a gust's stream that has to clear the obstacles.
fn path_in(scene: Scene, tilt: Degrees, puff: Puff) -> List<Point> {
  target = scene.layout.aim.point()
  stream = scene.stream(tilt, F64(puff) / F64(puffs_in_a_knot))
  near = as_far_as(stream, target)
  if squared_distance(end_of(near), target) <= hit_radius * hit_radius { return near }

  // A stream that's being blown back is nearest while it's still high up, and can then come down on
  // something in front of the target.
  down = down_to(stream, target.y) else return near
  falls_short = (target.x - end_of(down).x) * scene.layout.facing() > 0
  goes_farther = end_of(near).y > target.y or down.size > near.size
  if falls_short and goes_farther { down } else { near }
}

spec fn is_real(strike: Strike, scene: Scene, tilt: Degrees) -> Bool {
  runs_into(path_in(scene, tilt, strike.puff), scene.layout.obstacles, strike.kind)
}

fn with_gust(scene: Scene, gust: Gust) -> Scene {
  Scene { ..scene, weather: Weather { ..scene.weather, gust } }
}

pub fn first_strike(scene: Scene, tilt: Degrees) -> Strike? {
  spec strongest = scene.weather.gust

  // There's no false alarm, and no silence when a gust of whole knots strikes.
  claim if result is some(strike) {
    strike.puff.abs() <= strongest * 64 and is_real(strike, scene, tilt)
  }

  claim if result is none {
    every knots in -strongest..=strongest {
      clears(path_in(scene, tilt, knots * 64), scene.layout.obstacles)
    }
  }

  // The search is told the gusts' strength only as the place to stop.
  strike_up_to(with_gust(scene, 0), tilt, scene.weather.gust)
}

// The harm to rule out is that worse weather looks safer.
pub proof fn stronger_gusts_keep_a_warning(scene: Scene, tilt: Degrees, stronger: Gust) {
  require stronger >= scene.weather.gust
  claim if first_strike(scene, tilt) returns some(_)
      and first_strike(with_gust(scene, stronger), tilt) returns later {
    later is not none
  }
}

// What became of the stream in one gust.
data Trial { puff: Puff, end: Point, strike: Strike? }

fn trial(scene: Scene, tilt: Degrees, puff: Puff) -> Trial {
  claim result.puff == puff
  claim if result.strike is none { clears(path_in(scene, tilt, puff), scene.layout.obstacles) }
  claim if result.strike is some(strike) { strike.puff == puff and is_real(strike, scene, tilt) }

  path = path_in(scene, tilt, puff)
  strike = first_hit(path, scene.layout.obstacles).map(hit => Strike { puff, kind: hit.kind })
  Trial { puff, end: end_of(path), strike }
}

// Whether no strike is found on the way to a gust of so many knots, from a knot weaker.
spec fn is_safe_to(knots: Int, scene: Scene, tilt: Degrees) -> Bool {
  if knots == 0 { return trial(scene, tilt, 0).strike is none }
  weaker = if knots > 0 { knots - 1 } else { knots + 1 }
  strike_between(scene, tilt, trial(scene, tilt, weaker * 64), trial(scene, tilt, knots * 64))
    is none
}

// Works outward from the steady wind a knot at a time, so it names what the weakest gust strikes.
fn strike_up_to(scene: Scene, tilt: Degrees, strongest: Gust) -> Strike? {
  claim (result is none) == every knots in -strongest..=strongest { is_safe_to(knots, scene, tilt) }
  claim if result is some(strike) {
    strike.puff.abs() <= strongest * 64 and is_real(strike, scene, tilt)
  }

  var against = trial(scene, tilt, 0)
  if against.strike is some(strike) { return strike }
  var behind = against
  for knots in 1..strongest + 1 {
    invariant against == trial(scene, tilt, (1 - knots) * 64)
      and behind == trial(scene, tilt, (knots - 1) * 64)
    invariant every done in 1 - knots..knots { is_safe_to(done, scene, tilt) }

    next_against = trial(scene, tilt, -knots * puffs_in_a_knot)
    if strike_between(scene, tilt, against, next_against) is some(strike) { return strike }
    next_behind = trial(scene, tilt, knots * puffs_in_a_knot)
    if strike_between(scene, tilt, behind, next_behind) is some(strike) { return strike }
    (against, behind) = (next_against, next_behind)
  }

  none
}

// A fence can stand between the streams of two whole knots. So where an obstacle is near the ends
// of two streams, this goes on to try the gust that's halfway between them.
fn strike_between(scene: Scene, tilt: Degrees, weaker: Trial, stronger: Trial) -> Strike? {
  claim if stronger.strike is not none { result == stronger.strike }
  claim if stronger.strike is none and result is some(strike) {
    strike.puff.abs() <= max(weaker.puff.abs(), stronger.puff.abs())
      and is_real(strike, scene, tilt)
  }

  if stronger.strike is not none or (stronger.puff - weaker.puff).abs() < 2 {
    return stronger.strike
  }

  (a, b) = (weaker.end, stronger.end)
  margin = ((b.x - a.x).abs() + (b.y - a.y).abs()) / 2
  if scene.layout.obstacles.all(it => it.is_missed_widely_by(a, b, margin)) { return none }

  middle = trial(scene, tilt, (weaker.puff + stronger.puff) / 2)
  strike_between(scene, tilt, weaker, middle) else strike_between(scene, tilt, middle, stronger)
}
