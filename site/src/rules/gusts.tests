import ./aiming { Branch, solve }
import ./lessons { Lesson }
import ./obstacles { Kind, Obstacle, first_hit }
import ./samples { sample }
import ./scene { Aim, Gust }

// The distances come from a separate, finer simulation.
test "gusts spread the high arc more than the low one, whichever way the truck faces" {
  scene = sample(each(10, 110), gust: 5)
  (low, high) = (band(scene, 16.6), band(scene, 59.6))
  expect low.against.overshoot.is_near(-2.88, 0.03) and low.behind.overshoot.is_near(2.79, 0.03)
  expect high.against.overshoot.is_near(-6.91, 0.03) and high.behind.overshoot.is_near(6.69, 0.03)
}

test "a fence that both edges miss is struck if it stands between them" {
  scene = sample(10, gust: 5, obstacles: [Obstacle { kind: :fence, at: 62 }])
  expect band(scene, 59.6).strikes == Kind.fence
  expect band(sample(10, gust: 1, obstacles: scene.layout.obstacles), 59.6).strikes is none
}

test "a band strikes something exactly if one of the gusts within it does" {
  var scene = sample(0)
  each(Lesson.headwind, Lesson.lob, Lesson.upwind, Lesson.cooling).set_up(edit scene)
  scene.layout.truck_at = each(0..=120)
  arc = solve(scene, each(Branch.low, Branch.high)).arc() else return

  knots = List.filled_by(201, i => F64(scene.weather.gust * (i - 100)) / 100.0)
  is_struck = knots.any(
    gust => first_hit(edge(scene, arc.tilt, gust).path, scene.layout.obstacles) is not none
  )
  expect (band(scene, arc.tilt).strikes is not none) == is_struck
}

// In this headwind the high arc is blown back onto the landing point. Gusts of 2 to 5 knots from
// behind drop it on the tower, and stronger ones carry it over.
fn beside_tower(gust: Gust) -> Scene {
  var scene = sample(9, wind: -22, gust: gust, obstacles: [Obstacle { kind: :tower, at: 30 }])
  scene.layout.aim = Aim { x: 24, y: 2 }
  scene
}

test "a warning stays when the strongest gusts would carry the stream over the tower" {
  gust = each(0..=15)
  expect solve(beside_tower(gust), :high).arc()?.tilt == 62.9
  expect band(beside_tower(gust), 62.9).strikes == if gust >= 2 { some(Kind.tower) } else { none }
}
