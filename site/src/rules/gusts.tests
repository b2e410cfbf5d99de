import ./aiming { Branch, solve }
import ./lessons { Lesson }
import ./obstacles { Kind, Obstacle }
import ./samples { sample }

// The distances come from a separate, finer simulation.
test "gusts spread the high arc more than the low one, whichever way the truck faces" {
  scene = sample(each(10, 110), gust: 5)
  (low, high) = (band(scene, 16.6), band(scene, 59.6))
  expect low.against.overshoot.is_near(-2.88, 0.03) and low.behind.overshoot.is_near(2.79, 0.03)
  expect high.against.overshoot.is_near(-6.91, 0.03) and high.behind.overshoot.is_near(6.69, 0.03)
}

test "a fence that both edges miss is struck if it stands between them" {
  scene = sample(10, gust: 5, obstacles: [Obstacle { kind: :fence, at: 62 }])
  expect band(scene, 59.6).strikes == Kind.fence
  expect band(sample(10, gust: 1, obstacles: scene.layout.obstacles), 59.6).strikes is none
}

test "a band strikes something exactly if one of the gusts within it does" {
  var scene = sample(0)
  each(Lesson.headwind, Lesson.lob, Lesson.upwind, Lesson.cooling).set_up(edit scene)
  scene.layout.truck_at = each(0..=120)
  arc = solve(scene, each(Branch.low, Branch.high)).arc() else return

  knots = List.filled_by(201, i => F64(scene.weather.gust * (i - 100)) / 100.0)
  is_struck = knots.any(
    gust => first_hit(edge(scene, arc.tilt, gust).path, scene.layout.obstacles) is not none
  )
  expect (band(scene, arc.tilt).strikes is not none) == is_struck
}
