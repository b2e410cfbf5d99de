// A separate, finer simulation of the flight, for the other tests to compare with. It must share no
// code with the rules. It follows the water through the moving air, where the rules follow it over
// the ground, and it takes steps of a millisecond by the midpoint method.
import ./geometry { Point }
import ./obstacles { Obstacle }
import ./scene { Scene }

const step = 0.001

// In meters, with y the height above the ground.
pub data Place { x: F64, y: F64 }

pub fn place_of(point: Point) -> Place {
  Place { x: F64(point.x) / 100.0, y: F64(point.y) / 100.0 }
}

pub fn Place.distance_to(self, other: Place) -> F64 { (@x - other.x).hypot(@y - other.y) }

// `wind` is in knots toward the right, and `tilt` is in degrees up from pointing right.
pub data Launch { speed: F64, drag: F64, from: Place, wind: F64 = 0.0, tilt: F64 }

// Where the water is at each millisecond, and last of all where it lands.
pub fn Launch.trace(self) -> List<Place> {
  air = @wind * 0.514444
  var x = @from.x, y = @from.y
  var across = @speed * @tilt.to_radians().cos() - air, up = @speed * @tilt.to_radians().sin()
  var places = List<Place>()
  loop {
    places.push(Place { x, y })
    kept = 1.0 - @drag * (across * across + up * up).sqrt() * step / 2.0
    (mid_across, mid_up) = (across * kept, up * kept - 9.81 * step / 2.0)
    if y + mid_up * step <= 0.0 {
      places.push(Place { x: x + (mid_across + air) * y / -mid_up, y: 0.0 })
      return places
    }

    x += (mid_across + air) * step
    y += mid_up * step
    lost = @drag * (mid_across * mid_across + mid_up * mid_up).sqrt() * step
    across -= lost * mid_across
    up -= lost * mid_up + 9.81 * step
  }
}

pub fn Launch.landing(self) -> F64 { @trace().last()?.x else panic("a trace is never empty") }

// The scene's nozzle at this tilt, while a gust adds so many knots from behind the truck.
pub fn launch(scene: Scene, tilt: F64, gust: F64 = 0.0) -> Launch {
  from = Place { x: F64(scene.layout.truck_at), y: F64(scene.truck.nozzle_height) }
  faces_left = F64(scene.layout.aim.x) < from.x
  Launch {
    speed: scene.model.speed,
    drag: scene.model.drag,
    from,
    wind: F64(scene.weather.wind) + if faces_left { -gust } else { gust },
    tilt: if faces_left { 180.0 - tilt } else { tilt },
  }
}

pub fn aim_of(scene: Scene) -> Place {
  Place { x: F64(scene.layout.aim.x), y: F64(scene.layout.aim.y) }
}

// The trace as far as where it comes nearest to the target.
pub fn cut_near(trace: [Place], target: Place) -> List<Place> {
  var nearest = 0, least = trace[0].distance_to(target)
  for i, place in trace {
    distance = place.distance_to(target)
    if distance < least { (nearest, least) = (i, distance) }
  }

  trace[..=nearest]
}

// How far inside the obstacle a place is, or negative if it's outside.
pub fn depth_in(obstacle: Obstacle, place: Place) -> F64 {
  (off, y) = ((place.x - F64(obstacle.at)).abs(), place.y)
  match obstacle.kind {
    :fuselage => max(3.0 - off.hypot(y - 5.0), min(1.5 - off, 5.0 - y))
    :small_fuselage => max(1.9 - off.hypot(y - 3.3), min(0.95 - off, 3.3 - y))
    :container => min(3.0 - off, 2.6 - y)
    :fence => min(0.3 - off, 6.0 - y)
    :tower => min(2.5 - off, 14.0 - y)
  }
}

// Whether a raised landing point is within half a meter of the obstacle, in a straight line.
pub fn is_aimed_at(obstacle: Obstacle, scene: Scene) -> Bool {
  (off, y) = ((aim_of(scene).x - F64(obstacle.at)).abs(), aim_of(scene).y)
  gap = match obstacle.kind {
    :fuselage => min(off.hypot(y - 5.0) - 3.0, gap_to_box(off - 1.5, y - 5.0))
    :small_fuselage => min(off.hypot(y - 3.3) - 1.9, gap_to_box(off - 0.95, y - 3.3))
    :container => gap_to_box(off - 3.0, y - 2.6)
    :fence => gap_to_box(off - 0.3, y - 6.0)
    :tower => gap_to_box(off - 2.5, y - 14.0)
  }

  y > 0.0 and gap <= 0.500001
}

fn gap_to_box(beside: F64, above: F64) -> F64 { max(beside, 0.0).hypot(max(above, 0.0)) }

// The trace as far as where it's first that deep in one of the obstacles.
pub fn cut_inside(trace: [Place], obstacles: [Obstacle], depth: F64) -> List<Place> {
  last = trace.find_where(place => obstacles.any(it => depth_in(it, place) >= depth))
  trace[..=last else trace.size - 1]
}

// A path's steps take 50 ms. Its points are rounded to centimeters, and between them it cuts the
// corners of the curve by a little more.
pub fn expect_to_follow(path: [Point], trace: [Place]) {
  places = path.map(place_of)
  for i in 0..places.size - 1 {
    expect places[i].distance_to(trace[min(i * 50, trace.size - 1)]) <= 0.015
    if i > 0 {
      expect off_line(trace[i * 50 - 25], places[i - 1], places[i]) <= 0.05
    }
  }

  expect places[places.size - 1].distance_to(trace[trace.size - 1]) <= 0.05
}

fn off_line(place: Place, a: Place, b: Place) -> F64 {
  if a == b { return place.distance_to(a) }
  ((b.x - a.x) * (place.y - a.y) - (b.y - a.y) * (place.x - a.x)).abs() / a.distance_to(b)
}

// The tests below check the simulation itself, in the cases that a textbook solves.
const roof = Place { x: 0.0, y: 4.0 }

test "with no drag, the fine simulation flies a parabola, whatever the wind" {
  tilt = each(-30.0, 0.0, 45.0, 120.0)
  (across, up) = (30.0 * tilt.to_radians().cos(), 30.0 * tilt.to_radians().sin())
  seconds = (up + (up * up + 2.0 * 9.81 * 4.0).sqrt()) / 9.81
  shot = Launch { speed: 30.0, drag: 0.0, from: roof, wind: 20.0, tilt }
  expect shot.landing().is_near(across * seconds, 0.001)
}

test "straight up, the fine simulation rises by ln(1 + k v² / g) / 2k" {
  (speed, drag) = (each(15.0, 60.0), each(0.002, 0.05))
  top = Launch { speed, drag, from: roof, tilt: 90.0 }.trace().max_by(place => place.y)?.y else 0.0
  expect top.is_near(4.0 + (1.0 + drag * speed * speed / 9.81).ln() / (2.0 * drag), 0.001)
}

test "water that keeps pace with the wind drifts along with it, and falls as if dropped" {
  // Ten knots is 18,520 meters an hour, and a drop of h takes acosh(exp(k h)) / sqrt(g k).
  speed = 18_520.0 / 3600.0
  seconds = (0.05 * 4.0).exp().acosh() / (9.81 * 0.05).sqrt()
  shot = Launch { speed, drag: 0.05, from: roof, wind: 10.0, tilt: 0.0 }
  expect shot.landing().is_near(speed * seconds, 0.001)
}
