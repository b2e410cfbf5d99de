import ./fine { expect_to_follow, is_aimed_at, launch }
import ./geometry { Point }
import ./obstacles { Kind, Obstacle }
import ./samples { busy_scene, sample }

test "a truck beyond the landing point turns round, and the same wind is then against it" {
  scene = sample(100, wind: 20)
  expect scene.tailwind() == -20
  expect scene.stream(30).first() == Point { x: 10_000, y: 400 }
  expect scene.stream(30).last() == Point { x: 10_000 - 4045, y: 0 }
}

test "a stream crosses the ground as the fine simulation does, in gusts too" (seed: u32) {
  scene = busy_scene(seed)
  for gust in [-F64(scene.weather.gust), 0.0, F64(scene.weather.gust)] {
    for tilt in [scene.truck.lowest_tilt, scene.truck.highest_tilt] {
      expect_to_follow(scene.stream(tilt, gust), launch(scene, F64(tilt), gust).trace())
    }
  }
}

test "the whole length of the truck needs room" {
  at = each(0..=120)
  scene = sample(at, obstacles: [
    Obstacle { kind: :container, at: 20 },
    Obstacle { kind: :container, at: 100 },
  ])
  expect scene.layout.has_room_for_truck() == (at is not (18..=32 | 59..=61 | 88..=102))
}

test "an obstacle is the target of just the raised landing points within half a meter of it" {
  obstacle = Obstacle { kind: each(Kind.all), at: 30 }
  var scene = sample(0)
  for x in 260..=340 {
    for y in 0..=150 {
      scene.layout.aim = Aim { x: Meters.units(x), y: Meters.units(y) }
      expect scene.layout.is_target(obstacle) == is_aimed_at(obstacle, scene)
    }
  }
}
