import ./fine { launch }
import ./flight { Model }
import ./samples { busy_scene, sample }
import ./scene { Scene }

test "the longest throw keeps to the tilt limits" {
  var scene = sample(0)
  expect longest(scene.jet(), scene.truck) == Reach { tilt: 38, distance: 61.5 }
  scene.truck.highest_tilt = 16.6
  expect longest(scene.jet(), scene.truck) == Reach { tilt: 16.6, distance: 50.0 }
}

test "the fine simulation gives the throws that the parking and page tests quote" {
  (wind, tilts, distance) = each(
    (-10, (-15, -15), 11.9),
    (-10, (-15, 70), 50.5),
    (-10, (70, 70), 23.1),
    (10, (-15, -15), 12.3),
    (10, (-15, 70), 73.0),
    (10, (70, 70), 49.1),
    (0, (-15, 70), 61.5),
    (-20, (-15, 70), 40.6),
  )
  throws = List.filled_by(
    tilts.1 - tilts.0 + 1,
    i => launch(sample(0, wind: wind), F64(tilts.0 + i)).landing(),
  )
  expect (throws.max() else 0.0).is_near(distance, 0.05)
}

fn expect_true_reach(scene: Scene) {
  (lowest, highest) = (F64(scene.truck.lowest_tilt), F64(scene.truck.highest_tilt))
  facing = if F64(scene.layout.aim.x) < F64(scene.layout.truck_at) { -1.0 } else { 1.0 }
  throws = List
    .filled_by(101, i => lowest + (highest - lowest) * F64(i) / 100.0)
    .map(tilt => (launch(scene, tilt).landing() - F64(scene.layout.truck_at)) * facing)

  // The distance is rounded to a tenth of a meter.
  farthest = throws.max() else 0.0
  match longest(scene.jet(), scene.truck).distance {
    some(distance) => expect F64(distance).is_near(farthest, 0.1)
    none => expect farthest < 0.0
  }
}

test "no tilt within the limits throws farther in the fine simulation" (seed: u32) {
  expect_true_reach(busy_scene(seed))
}

test "the weakest jet has a longest throw until the wind blows it all back" {
  var scene = sample(15, wind: -each(20..=40))
  scene.model = Model { speed: 15.0, drag: 0.05 }
  (scene.truck.nozzle_height, scene.truck.lowest_tilt) = (each(3, 10, 15), each(-45, 0))
  expect_true_reach(scene)
}
