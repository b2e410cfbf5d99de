import ./fine { launch }
import ./samples { busy_scene, sample }

test "the longest throw keeps to the tilt limits" {
  var scene = sample(0)
  expect longest(scene.jet(), scene.truck) == Reach { tilt: 38, distance: 61.5 }
  scene.truck.highest_tilt = 16.6
  expect longest(scene.jet(), scene.truck) == Reach { tilt: 16.6, distance: 50.0 }
}

test "the fine simulation gives the throws that the parking and page tests quote" {
  (wind, tilts, distance) = each(
    (-10, (-15, -15), 11.9),
    (-10, (-15, 70), 50.5),
    (-10, (70, 70), 23.1),
    (10, (-15, -15), 12.3),
    (10, (-15, 70), 73.0),
    (10, (70, 70), 49.1),
    (0, (-15, 70), 61.5),
    (-20, (-15, 70), 40.6),
  )
  throws = List.filled_by(
    tilts.1 - tilts.0 + 1,
    i => launch(sample(0, wind: wind), F64(tilts.0 + i)).landing(),
  )
  expect (throws.max() else 0.0).is_near(distance, 0.05)
}

test "no tilt within the limits throws farther in the fine simulation" (seed: u32) {
  scene = busy_scene(seed)
  (lowest, highest) = (F64(scene.truck.lowest_tilt), F64(scene.truck.highest_tilt))
  facing = if F64(scene.layout.aim.x) < F64(scene.layout.truck_at) { -1.0 } else { 1.0 }
  throws = List
    .filled_by(101, i => lowest + (highest - lowest) * F64(i) / 100.0)
    .map(tilt => (launch(scene, tilt).landing() - F64(scene.layout.truck_at)) * facing)

  // The distance is rounded to a tenth of a meter.
  expect F64(longest(scene.jet(), scene.truck).distance).is_near(throws.max() else 0.0, 0.1)
}
