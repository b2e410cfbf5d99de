import ./aiming { solve }
import ./arcs { Branch }
import ./fine { aim_of, cut_inside, cut_near, is_aimed_at, launch }
import ./lessons { Lesson }
import ./obstacles { Kind, Obstacle, first_hit }
import ./samples { crowded_shot, sample, skin_shot }
import ./scene { Aim, Gust }

// The distances come from a separate, finer simulation.
test "gusts spread the high arc more than the low one, whichever way the truck faces" {
  scene = sample(each(10, 110), gust: 5)
  (low, high) = (band(scene, 16.6), band(scene, 59.6))
  expect low.shortest.is_near(-2.88, 0.03) and low.longest.is_near(2.79, 0.03)
  expect high.shortest.is_near(-6.91, 0.03) and high.longest.is_near(6.69, 0.03)
}

test "above the ground, short and long say where the water lands, whichever way the truck faces" {
  var scene = sample(each(20, 100), gust: 5)
  scene.layout.aim.y = 10
  (low, high) = (band(scene, 24.5), band(scene, 65.8))
  expect low.shortest.is_near(12.96, 0.03) and low.longest.is_near(21.02, 0.03)
  expect high.shortest.is_near(-4.15, 0.03) and high.longest.is_near(9.25, 0.03)
}

test "a stream that's still rising passes close to the target, and lands far beyond it" {
  var scene = sample(35, gust: 10)
  scene.layout.aim.y = 20
  arc = solve(scene, :low).arc() else panic("the low arc should reach")
  expect arc.path.max_by(point => point.y) == end_of(arc.path)

  spread = band(scene, arc.tilt)
  expect spread.widest_miss?.is_near(0.1, 0.03) == true
  expect spread.shortest.is_near(23.82, 0.03) and spread.longest.is_near(47.99, 0.03)
}

test "a fence that both edges miss is struck if it stands between them" {
  scene = sample(10, gust: 5, obstacles: [Obstacle { kind: :fence, at: 62 }])
  expect band(scene, 59.6).strike?.kind == Kind.fence
  expect band(sample(10, gust: 1, obstacles: scene.layout.obstacles), 59.6).strike is none
}

test "a band strikes something exactly if one of the gusts within it does" {
  var scene = sample(0)
  each(Lesson.headwind, Lesson.lob, Lesson.upwind, Lesson.cooling).set_up(edit scene)
  scene.layout.truck_at = each(0..=120)
  arc = solve(scene, each(Branch.low, Branch.high)).arc() else return

  knots = List.filled_by(201, i => F64(scene.weather.gust * (i - 100)) / 100.0)
  is_struck = knots
    .filter_map(gust => first_hit(scene.stream(arc.tilt, gust), scene.layout.obstacles))
    .any(hit => not is_aimed_at(hit.obstacle, scene))
  expect (band(scene, arc.tilt).strike is not none) == is_struck
}

// In this headwind the high arc is blown back onto the landing point. Gusts of 2 to 5 knots from
// behind drop it on the tower, and stronger ones carry it over.
fn beside_tower(gust: Gust) -> Scene {
  var scene = sample(9, wind: -22, gust: gust, obstacles: [Obstacle { kind: :tower, at: 30 }])
  scene.layout.aim = Aim { x: 24, y: 2 }
  scene
}

test "a warning stays when the strongest gusts would carry the stream over the tower" {
  gust = each(0..=15)
  expect solve(beside_tower(gust), :high).arc()?.tilt == 62.9
  expect band(beside_tower(gust), 62.9).strike?.kind
    == if gust >= 2 { some(Kind.tower) } else { none }
}

test "the band still takes in the streams that fall on the tower" {
  [short, roof, long] = band(beside_tower(10), 62.9).outlines else panic("it has three parts")
  expect short.has(Point { x: 872, y: 0 }) and long.has(Point { x: 3843, y: 0 })
  expect roof.has(Point { x: 2806, y: 1402 }) and roof.has(Point { x: 3155, y: 1402 })
}

test "near the top of a stream, the widest miss can come from a gust on either side" {
  (gust, miss) = each((1, 0.67), (10, 4.31))
  var scene = sample(13, wind: -27, gust: gust)
  scene.layout.aim = Aim { x: 26, y: 29.1 }
  expect band(scene, 63.6).widest_miss?.is_near(miss, 0.03) == true
}

test "stronger gusts never narrow the spread or the band" (seed: u32, branch: Branch) {
  (scene, tilt) = crowded_shot(seed, branch)
  var calmer = copy scene
  calmer.weather.gust /= 2
  (weaker, stronger) = (band(calmer, tilt), band(scene, tilt))
  expect stronger.shortest <= weaker.shortest and stronger.longest >= weaker.longest
  expect (stronger.widest_miss else 0.0) >= (weaker.widest_miss else 0.0)
  for knots in -scene.weather.gust..=scene.weather.gust {
    end = end_of(GustStream(scene, tilt, knots * 64).path)
    expect stronger.outlines.any(outline => outline.has(end))
  }
}

test "the spread is as wide as in the fine simulation" (seed: u32, branch: Branch) {
  (scene, tilt) = crowded_shot(seed, branch)
  misses = List.filled_by(2 * scene.weather.gust + 1, i => {
    trace = launch(scene, F64(tilt), F64(i - scene.weather.gust)).trace()
    flown = if scene.layout.aim.y == 0 { trace } else { cut_near(trace, aim_of(scene)) }
    flown[flown.size - 1].distance_to(aim_of(scene))
  })

  spread = band(scene, tilt)
  expect (spread.widest_miss is none) == (scene.layout.aim.y == 0)
  widest = spread.widest_miss else max(spread.shortest.abs(), spread.longest.abs())
  expect widest.is_near(misses.max() else 0.0, 0.05)
}

// The least and the greatest distance past the landing point at which the fine simulation's water
// could stop. The two simulations only agree to within 5 cm on whether it touches something.
fn stopping_range(scene: Scene, tilt: Degrees, knots: Int) -> (F64, F64) {
  obstacles: List<Obstacle> = if scene.layout.aim.y == 0 { [] } else { scene.layout.obstacles }
  trace = launch(scene, F64(tilt), F64(knots)).trace()
  near = cut_inside(trace, obstacles, -0.05).size - 1
  sign = if aim_of(scene).x < trace[0].x { -1.0 } else { 1.0 }
  past = cut_inside(trace, obstacles, 0.05)[near..].map(place => (place.x - aim_of(scene).x) * sign)
  ((past.min() else 0.0) - 0.05, (past.max() else 0.0) + 0.05)
}

test "the spread runs between the places where the fine simulation's water stops" (
  seed: u32,
  branch: Branch,
) {
  for (scene, tilt) in [crowded_shot(seed, branch), skin_shot(seed, branch)] {
    (spread, gust) = (band(scene, tilt), scene.weather.gust)
    ranges = List.filled_by(2 * gust + 1, i => stopping_range(scene, tilt, i - gust))
    expect ranges.all(it => spread.shortest <= it.1 and it.0 <= spread.longest)
    expect ranges.any(it => it.0 <= spread.shortest <= it.1)
    expect ranges.any(it => it.0 <= spread.longest <= it.1)
  }
}
