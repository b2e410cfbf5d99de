import random
import ./aiming { solve }
import ./arcs { Branch }
import ./fine { Place, aim_of, cut_inside, depth_in, is_aimed_at, launch }
import ./obstacles { Obstacle }
import ./samples { crowded_shot, sample, skin_shot }
import ./scene { Aim }
import ./units { Meters }

fn deepest(obstacles: [Obstacle], places: [Place]) -> F64 {
  obstacles.flat_map(obstacle => places.map(place => depth_in(obstacle, place))).max() else -1.0
}

// The claims cover whole knots, and this covers the gusts in between. It leaves out a graze, since
// the two simulations only agree to within 5 cm.
fn expect_true_warning(scene: Scene, tilt: Degrees) {
  targets = scene.layout.obstacles.filter(it => is_aimed_at(it, scene))
  others = scene.layout.obstacles.filter(it => not is_aimed_at(it, scene))
  if first_strike(scene, tilt) is some(strike) {
    trace = launch(scene, F64(tilt), F64(strike.puff) / 64.0).trace()
    named = others.filter(it => it.kind == strike.kind)
    expect deepest(named, cut_inside(trace, scene.layout.obstacles, 0.05)) >= -0.05
    return
  }

  for fifths in -5 * scene.weather.gust..=5 * scene.weather.gust {
    trace = launch(scene, F64(tilt), F64(fifths) / 5.0).trace()
    expect deepest(others, cut_inside(trace, targets, -0.05)) <= 0.05
  }
}

test "there's a warning exactly if a gust strikes in the fine simulation" (
  seed: u32,
  branch: Branch,
) {
  (scene, tilt) = crowded_shot(seed, branch)
  expect_true_warning(scene, tilt)
}

test "with the landing point on a skin, there's a warning exactly if water stops on another obstacle" (
  seed: u32,
  branch: Branch,
) {
  (scene, tilt) = skin_shot(seed, branch)
  expect_true_warning(scene, tilt)
}

test "a stream that passes nearest to the target just above a hull is followed onto it" {
  var scene =
    sample(54, wind: -11, gust: 4, obstacles: [Obstacle { kind: :small_fuselage, at: 82 }])
  (scene.layout.aim.x, scene.layout.aim.y) = (87.9, 5.2)
  expect first_strike(scene, 59.7)?.kind == Kind.small_fuselage
  expect_true_warning(scene, 59.7)
}

test "the crowded scenes have warnings, and arcs without one" {
  warned = List
    .filled_by(100, seed => crowded_shot(u32(seed), :high))
    .count(((scene, tilt)) => first_strike(scene, tilt) is not none)
  expect 20 <= warned <= 80
}

test "a fence that no whole knot strikes is found, on either side of the landing point" {
  (truck_at, wind, at) = each((30, -20, 62), (30, -20, 58), (90, 20, 58), (90, 20, 62))
  scene = sample(truck_at, wind: wind, gust: 4, obstacles: [Obstacle { kind: :fence, at }])
  arc = solve(scene, :high).arc() else panic("the high arc should reach")
  for knots in -4..=4 { expect trial(scene, arc.tilt, knots * 64).strike is none }
  expect first_strike(scene, arc.tilt)?.kind == Kind.fence
  expect_true_warning(scene, arc.tilt)
}

test "a fence that's anywhere within the band on the ground is found" {
  (truck_at, at) = (each(28..=40), each(56..=64))
  scene = sample(truck_at, wind: -20, gust: 4, obstacles: [Obstacle { kind: :fence, at }])
  arc = solve(scene, :high).arc() else return
  (near, far) = (launch(scene, F64(arc.tilt), -4.0), launch(scene, F64(arc.tilt), 4.0))
  expect near.landing() < F64(at) < far.landing()
  expect first_strike(scene, arc.tilt)?.kind == Kind.fence
}

// Each of these is clear of every whole knot's stream as far as where that passes nearest.
test "a strike is found after the streams have passed a raised landing point" {
  (truck_at, wind, gust, aim, obstacle, tilt) = each(
    (97, 15, 7, Aim { x: 75.1, y: 4.5 }, Obstacle { kind: :fence, at: 74 }, Degrees(65.6)),
    (12, -37, 8, Aim { x: 14.3, y: 3.3 }, Obstacle { kind: :container, at: 19 }, Degrees(55.9)),
    (
      8,
      -16,
      15,
      Aim { x: 49.2, y: 5.6 },
      Obstacle { kind: :small_fuselage, at: 38 },
      Degrees(38.4),
    ),
  )
  var scene = sample(truck_at, wind: wind, gust: gust, obstacles: [obstacle])
  scene.layout.aim = aim
  expect first_strike(scene, tilt)?.kind == obstacle.kind
  expect_true_warning(scene, tilt)
}

fn expect_strike_between_knots(scene: Scene, tilt: Degrees, kind: Kind) {
  expect Branch.all.any(branch => solve(scene, branch).arc()?.tilt == tilt)
  for knots in -scene.weather.gust..=scene.weather.gust {
    expect trial(scene, tilt, knots * 64).strike is none
  }

  expect first_strike(scene, tilt)?.kind == kind
  expect_true_warning(scene, tilt)
}

test "a fence that no whole knot strikes is found below a raised landing point" {
  var scene = sample(40, wind: -20, gust: 1, obstacles: [Obstacle { kind: :fence, at: 66 }])
  scene.layout.aim = Aim { x: 65.4, y: 12.2 }
  expect_strike_between_knots(scene, 56.3, :fence)
}

test "water that goes between two targets is found" {
  var scene = sample(52, wind: -17, gust: 11, obstacles: [
    Obstacle { kind: :small_fuselage, at: 90 },
    Obstacle { kind: :container, at: 94 },
    Obstacle { kind: :fuselage, at: 95 },
  ])
  scene.layout.aim = Aim { x: 91.6, y: 4.7 }
  expect_strike_between_knots(scene, 41.0, :container)
}

// In the first, one knot hits each end of the roof. In the second, two knots graze the same edge.
test "water that gets over a tower only between two whole knots is found" {
  (truck_at, wind, gust, x, tower_at, container_at, tilt) = each(
    (68, 33, 13, Meters(45.1), 46, 36, Degrees(32.1)),
    (30, 28, 9, Meters(63.1), 64, 104, Degrees(28.1)),
  )
  var scene = sample(truck_at, wind: wind, gust: gust, obstacles: [
    Obstacle { kind: :tower, at: tower_at },
    Obstacle { kind: :container, at: container_at },
  ])
  scene.layout.aim = Aim { x, y: 14.2 }
  expect_strike_between_knots(scene, tilt, :container)
}

test "a gust that falls short of a point on a container's roof wets the roof, and is no strike" {
  container = Obstacle { kind: :container, at: 70 }
  var scene = sample(45, wind: -14, gust: 13, obstacles: [container])
  scene.layout.aim = Aim { x: 71.5, y: 2.6 }
  expect trial(scene, 62.9, -3 * 64).target == container
  expect first_strike(scene, 62.9) is none
  expect_true_warning(scene, 62.9)
}

test "water on a roof that the target shares with another container strikes, in either order" {
  (target, other) = (Obstacle { kind: :container, at: 70 }, Obstacle { kind: :container, at: 71 })
  var scene = sample(45, wind: -14, gust: 1, obstacles: each([target, other], [other, target]))
  scene.layout.aim = Aim { x: 67.3, y: 2.8 }
  arc = solve(scene, :high).arc() else panic("the high arc should reach")
  expect first_strike(scene, arc.tilt) == Strike { puff: 64, kind: :container }
}

test "of two obstacles, the warning names the one that the weaker gust strikes" {
  tower = Obstacle { kind: :tower, at: 70 }
  expect first_strike(sample(10, gust: 8, obstacles: [tower]), 59.6)?.kind == Kind.tower
  scene = sample(10, gust: 8, obstacles: [tower, Obstacle { kind: :fence, at: 57 }])
  expect first_strike(scene, 59.6)?.kind == Kind.fence
}

test "a gust that blows the stream back onto a fence, short of a raised target, brings a warning" {
  var scene = sample(34, wind: -20, gust: 8, obstacles: [Obstacle { kind: :fence, at: 49 }])
  scene.layout.aim = Aim { x: 60, y: 2.8 }
  expect solve(scene, :high).arc()?.tilt == 55.5
  expect end_of(scene.stream_until_stopped(55.5, -8.0)) == Point { x: 4932, y: 442 }
  expect first_strike(scene, 55.5)?.kind == Kind.fence
}

test "water that falls short of a raised target can't strike above it without a warning" (
  seed: u32,
) {
  var rng = random.new(Int(seed))
  for _ in 0..10 {
    facing = if rng.chance(0.5) { 1 } else { -1 }
    (ahead, headwind) = (rng.between(10, 35), rng.between(15, 35))
    var scene = sample(60 - facing * ahead, wind: -facing * headwind, gust: rng.between(4, 15))
    scene.layout.aim.y = Meters.units(rng.between(1, 50))
    aim = aim_of(scene)
    arc = solve(scene, :high).arc() else continue

    // A fence goes up where the strongest gust from ahead comes down to the target's height.
    trace = launch(scene, F64(arc.tilt), F64(-scene.weather.gust)).trace()
    above = trace[..=trace.find_last_where(place => place.y > aim.y) else continue]
    down = above[above.size - 1]
    if (aim.x - down.x) * F64(facing) < 1.0 or trace.any(it => it.distance_to(aim) < 0.6) {
      continue
    }

    scene.layout.obstacles = [Obstacle { kind: :fence, at: down.x.round().to_int_clamped(0, 120) }]
    if deepest(scene.layout.obstacles, above) > 0.05 {
      expect first_strike(scene, arc.tilt)?.kind == Kind.fence
    }
  }
}
