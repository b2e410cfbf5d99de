import ./samples { sample }

test "the longest throw keeps to the tilt limits" {
  var scene = sample(0)
  expect longest(scene.jet(), scene.truck) == Reach { tilt: 38, distance: 61.5 }
  scene.truck.highest_tilt = 16.6
  expect longest(scene.jet(), scene.truck) == Reach { tilt: 16.6, distance: 50.0 }
}
