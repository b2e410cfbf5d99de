import ./aiming { solve, solve_with }
import ./arcs { Branch }
import ./fan { Fan }
import ./fine { Place, aim_of, cut_inside, depth_in, launch, place_of }
import ./flight { Model }
import ./geometry { squared_distance }
import ./obstacles { Obstacle }
import ./samples { busy_scene, crowded_shot, lesson, sample, skin_shot }
import ./scene { Aim }

test "a shot at the ground is stopped, falls short, hits or goes long" {
  scene = lesson(:headwind)
  expect shoot(scene, 0).effect == :stopped(:container)
  expect shoot(scene, 12).effect == :short(5.0)
  expect shoot(scene, 18).effect == :hit
  expect shoot(sample(15, wind: 6), 13).effect == :long(3.5)
  expect shoot(sample(105, wind: -6), 13).effect == :long(3.5)
}

test "a shot at a raised point misses, is stopped or hits" {
  scene = lesson(:cooling)
  expect shoot(scene, 60).effect == :missed(3.8)
  expect shoot(scene, 62).effect == :stopped(:fuselage)
  expect shoot(scene, 64).effect == :hit
}

test "2 m from a point on the ground is a hit, and a centimeter more rounds up to 2.1 m" {
  var scene = sample(15), seen = Set<Int>()
  for tenths in 50..250 {
    tilt = Degrees.units(tenths)
    landing = end_of(scene.stream(tilt)).x
    for beyond in [-201, -200, 200, 201] {
      if (landing - beyond) % 10 != 0 { continue }
      scene.layout.aim.x = Meters.units((landing - beyond) / 10)
      seen.add(beyond)
      expect shoot(scene, tilt).effect == match beyond {
        -201 => Effect.short(2.1)
        201 => Effect.long(2.1)
        else => Effect.hit
      }
    }
  }

  expect seen.size == 4
}

test "1 m from a raised point is a hit" {
  // A stream that's shot downward is nearest at the nozzle, which is 4 m up.
  var scene = sample(15)
  scene.layout.aim = Aim { x: 15, y: 5 }
  expect shoot(scene, -10).effect == :hit
  scene.layout.aim.x = 15.1
  expect shoot(scene, -10).effect == :missed(1.1)
}

test "water that's blown back behind the nozzle is short" {
  expect shoot(sample(15, wind: -40), 70).effect is :short(meters) and meters > 45
}

test "a shot can hit where the exact point is unreachable" {
  var inside = sample(20, obstacles: [Obstacle { kind: :tower, at: 62 }])
  inside.layout.aim.y = 10
  expect solve(inside, :low) is :blocked(_, _) and shoot(inside, 24.5).effect == :hit

  var far = lesson(:lob)
  far.weather.wind = -16
  expect solve(far, :low) == :out_of_range and shoot(far, 30).effect == :hit
}

test "water that stops on a roof is no hit on the ground beneath it" {
  scene = sample(10, obstacles: [Obstacle { kind: :container, at: 60 }])
  shot = shoot(scene, 59.6)
  expect shot.effect == :stopped(:container) and (end_of(shot.trace).x - 6000).abs() < 200
}

test "an arc that skims a roof on its way to the landing point hits" {
  var scene = sample(52, wind: -35, obstacles: [Obstacle { kind: :tower, at: 70 }])
  (scene.model, scene.truck.nozzle_height) = (Model { speed: 41.0, drag: 0.002 }, 13.4)
  scene.layout.aim = Aim { x: 68.9, y: 14 }
  expect solve(scene, :low).arc()?.tilt == 5.0 and shoot(scene, 5).effect == :hit
}

test "an offered arc's tilt hits" (seed: u32, branch: Branch) {
  for (scene, tilt) in [crowded_shot(seed, branch), skin_shot(seed, branch)] {
    expect shoot(scene, tilt).effect == :hit
  }
}

// The shallower a stream, the further it goes on after it passes nearest to a point on the ground.
test "an offered arc's tilt hits the ground at the model's extremes" {
  set_time_limit(120s)
  var scene = sample(0, wind: each(-40, 40)), offered = 0
  scene.model = Model { speed: each(15.0, 60.0), drag: each(0.002, 0.05) }
  (scene.truck.nozzle_height, scene.truck.lowest_tilt, scene.truck.highest_tilt) = (3, -45, 85)
  fan = Fan(scene.jet())
  for tenths in 0..=1200 by 7 {
    scene.layout.aim.x = Meters.units(tenths)
    for arc in Branch.all.filter_map(branch => solve_with(fan, scene, branch).arc()) {
      expect shoot(scene, arc.tilt).effect == :hit
      offered += 1
    }
  }

  expect offered > 0
}

// The two simulations agree to 5 cm. So this follows the fine one until it's that near to an
// obstacle, and until it's that far inside one, and what's said has to lie between the two.
fn expect_true_shot(scene: Scene, tilt: Degrees) {
  (aim, obstacles) = (aim_of(scene), scene.layout.obstacles)
  whole = launch(scene, F64(tilt)).trace()
  (least, most) = (cut_inside(whole, obstacles, -0.05), cut_inside(whole, obstacles, 0.05))
  has_landed = most.size == whole.size
  facing = if aim.x < F64(scene.layout.truck_at) { -1.0 } else { 1.0 }
  beyond = (whole[whole.size - 1].x - aim.x) * facing

  shot = shoot(scene, tilt)
  if aim.y > 0.0 and shot.effect != :hit { expect nearest(least, aim) > 0.95 }
  match shot.effect {
    :hit if aim.y > 0.0 => expect nearest(most, aim) <= 1.05
    :hit => expect has_landed and beyond.abs() <= 2.05
    :stopped(kind) => {
      end = place_of(end_of(shot.trace))
      expect obstacles.any(it => it.kind == kind and depth_in(it, end).abs() <= 0.1)
      expect nearest(most, end) <= 0.1
    }
    :short(meters) => expect has_landed and aim.y == 0.0 and meters > 2 and is_over(meters, -beyond)
    :long(meters) => expect has_landed and aim.y == 0.0 and meters > 2 and is_over(meters, beyond)
    :missed(meters) => expect has_landed and aim.y > 0.0 and is_over(meters, nearest(whole, aim))
  }
}

fn nearest(trace: [Place], place: Place) -> F64 {
  trace.map(it => it.distance_to(place)).min() else panic("a trace is never empty")
}

// Whether the figure is the distance rounded up to a tenth, give or take those 5 cm.
fn is_over(figure: Meters, distance: F64) -> Bool { -0.05 <= F64(figure) - distance <= 0.15 }

test "what's said of a shot is true in the fine simulation" (seed: u32, branch: Branch) {
  off = Degrees.units(Int(seed) % 81 - 40)
  for (scene, tilt) in [crowded_shot(seed, branch), skin_shot(seed, branch)] {
    expect_true_shot(scene, tilt + off)
  }

  // A held tilt is shot even with no room for the truck. The next test has a buried nozzle.
  (scene, tilt) = (busy_scene(Int(seed)), Degrees(Int(seed) % 100 - 15))
  nozzle = launch(scene, F64(tilt)).from
  if scene.layout.obstacles.all(it => depth_in(it, nozzle) <= 0.0) { expect_true_shot(scene, tilt) }
}

test "water from a nozzle that's inside an obstacle stops there" {
  scene = sample(each(28..=32), obstacles: [Obstacle { kind: :tower, at: 30 }])
  shot = shoot(scene, each(-45.0, 17.7, 85.0))
  expect shot.effect == :stopped(:tower)
  expect squared_distance(shot.trace[0], end_of(shot.trace)) <= 2 * 2
}
