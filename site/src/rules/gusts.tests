import ./obstacles { Kind, Obstacle }
import ./samples { sample }

// The distances come from a separate, finer simulation.
test "gusts spread the high arc more than the low one, whichever way the truck faces" {
  scene = sample(each(10, 110), gust: 5)
  (low, high) = (band(scene, 16.6), band(scene, 59.6))
  expect low.against.overshoot.is_near(-2.88, 0.03) and low.behind.overshoot.is_near(2.79, 0.03)
  expect high.against.overshoot.is_near(-6.91, 0.03) and high.behind.overshoot.is_near(6.69, 0.03)
}

test "a fence that both edges miss is struck if it stands between them" {
  scene = sample(10, gust: 5, obstacles: [Obstacle { kind: :fence, at: 62 }])
  expect band(scene, 59.6).strikes == Kind.fence
  expect band(sample(10, gust: 1, obstacles: scene.layout.obstacles), 59.6).strikes is none
}
