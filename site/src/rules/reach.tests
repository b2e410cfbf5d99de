import ./fine { launch }
import ./samples { busy_scene, sample }

test "the longest throw keeps to the tilt limits" {
  var scene = sample(0)
  expect longest(scene.jet(), scene.truck) == Reach { tilt: 38, distance: 61.5 }
  scene.truck.highest_tilt = 16.6
  expect longest(scene.jet(), scene.truck) == Reach { tilt: 16.6, distance: 50.0 }
}

test "no tilt within the limits throws farther in the fine simulation" (seed: u32) {
  scene = busy_scene(seed)
  (lowest, highest) = (F64(scene.truck.lowest_tilt), F64(scene.truck.highest_tilt))
  facing = if F64(scene.layout.aim.x) < F64(scene.layout.truck_at) { -1.0 } else { 1.0 }
  throws = List
    .filled_by(101, i => lowest + (highest - lowest) * F64(i) / 100.0)
    .map(tilt => (launch(scene, tilt).landing() - F64(scene.layout.truck_at)) * facing)

  // The distance is rounded to a tenth of a meter.
  expect F64(longest(scene.jet(), scene.truck).distance).is_near(throws.max() else 0.0, 0.1)
}
