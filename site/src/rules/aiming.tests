import ./fine { aim_of, cut_near, depth_in, launch, place_of }
import ./geometry { Point }
import ./obstacles { Kind, Obstacle }
import ./parking { parked_at }
import ./paths { covers, end_of, squared_miss }
import ./samples { brink_scene, busy_scene, sample }
import ./scene { Scene }
import ./units { Degrees }

fn tilts(scene: Scene) -> List<Text> {
  Branch.all.filter_map(branch => solve(scene, branch).arc()).map(arc => "{arc.tilt}")
}

test "both arcs are found in still air, into a headwind from either side, and above the ground" {
  expect tilts(sample(10)) == ["16.6", "59.6"]

  // The exact low tilt here is 12.94, but 13.0 passes 2 cm from the target and 12.9 falls 4 cm
  // short.
  expect tilts(sample(20, wind: -12)) == ["13.0", "52.3"]
  expect tilts(sample(100, wind: 12)) == ["13.0", "52.3"]

  var raised = sample(20)
  raised.layout.aim.y = 10
  expect tilts(raised) == ["24.5", "65.8"]
}

test "in the fine simulation, the target lies within a tenth of a degree of each of those tilts" {
  scene = each(sample(10), sample(20, wind: -12), sample(100, wind: 12), sample(15, wind: -10))
  arc = solve(scene, each(Branch.low, Branch.high)).arc() else panic("both arcs should reach")
  landings = [-0.1, 0.1].map(change => launch(scene, F64(arc.tilt) + change).landing())
  expect min(landings[0], landings[1]) < 60.0 < max(landings[0], landings[1])
}

// The claims take the model's path and the obstacles' shapes on trust, and this doesn't. The two
// simulations agree to within 5 cm.
test "what's said of each arc is true in the fine simulation" (seed: u32) {
  for scene in List.filled_by(4, i => busy_scene(Int(seed) * 4 + i)) {
    for branch in Branch.all {
      match solve(scene, branch) {
        :offered(arc) => {
          flown = cut_near(launch(scene, F64(arc.tilt)).trace(), aim_of(scene))
          expect flown[flown.size - 1].distance_to(aim_of(scene)) <= 0.5
          expect scene.layout.obstacles.all(it => flown.all(place => depth_in(it, place) <= 0.05))
        }
        :past_limit(tilt) => {
          expect launch(scene, F64(tilt))
            .trace()
            .any(place => place.distance_to(aim_of(scene)) <= 0.5)
        }
        :blocked(_, path) => {
          deepest = scene.layout.obstacles.map(it => depth_in(it, place_of(end_of(path)))).max()
          expect (deepest else panic("nothing is there to block it")).abs() <= 0.1
        }
        :out_of_range | :no_room => {}
      }
    }
  }
}

test "a headwind puts a target out of range" {
  expect solve(sample(10, wind: -12), each(Branch.low, Branch.high)) == :out_of_range
}

test "an arc past a limit is refused, with the tilt that it would need" {
  expect solve(sample(52), :low) == :past_limit(-24.5)
  expect solve(sample(20, wind: 12), :high) == :past_limit(76.5)
}

test "a tilt exactly at a limit is allowed" {
  var far = sample(10), near = sample(52)
  (far.truck.highest_tilt, near.truck.lowest_tilt) = (59.6, -24.5)
  expect tilts(far) == ["16.6", "59.6"] and tilts(near) == ["-24.5"]
  (far.truck.highest_tilt, near.truck.lowest_tilt) = (59.5, -24.4)
  expect tilts(far) == ["16.6"] and tilts(near).is_empty()
}

test "a fuselage blocks the low arc, and the high one goes over" {
  scene = sample(10, obstacles: [Obstacle { kind: :fuselage, at: 50 }])
  expect solve(scene, :low) is :blocked(:fuselage, _)
  expect tilts(scene) == ["59.6"]
}

test "an obstacle beyond the landing point isn't in the way, but a point inside it can't be hit" {
  var scene = sample(20, obstacles: [Obstacle { kind: :tower, at: 63 }])
  scene.layout.aim.y = 10
  expect solve(scene, :low) is :offered(_)
  scene.layout.aim.x = 63
  expect tilts(scene).is_empty()
}

test "whatever the stream sweeps over within its limits is offered" (given: Scene) {
  var scene = copy given
  scene.layout.obstacles.clear()
  if not scene.layout.has_room_for_truck() { return }

  // This slow search tries every tenth of a degree.
  (lowest, highest) = (scene.truck.lowest_tilt.units, scene.truck.highest_tilt.units)
  (jet, target) = (scene.jet(), scene.layout.aim_ahead())
  sweep =
    List.filled_by(highest - lowest + 1, i => covers(jet.path(Degrees.units(lowest + i)), target))

  // Rounding can make the stream at a limit seem to cross a target that it only grazes.
  is_excused = Branch.all.any(branch => solve(scene, branch) is :past_limit(_))
    and [lowest, highest].any(
      limit => squared_miss(jet.path(Degrees.units(limit)), target) <= 2 * 2
    )
  if sweep.has(true) and sweep.has(false) { expect not tilts(scene).is_empty() or is_excused }
}

test "an arc is refused if only rounding takes it over the target within the limits" {
  var scene = sample(2, wind: -20)
  (scene.model.speed, scene.model.drag) = (19.62, 0.05)
  (scene.truck.nozzle_height, scene.truck.lowest_tilt, scene.truck.highest_tilt) = (9.6, -0.2, 0)
  (scene.layout.aim.x, scene.layout.aim.y) = (10, 3.5)
  expect covers(scene.stream(-0.2), scene.layout.aim.point())
  expect launch(scene, -0.2).trace().last_where(place => place.y >= 3.5).map(it => it.x < 10.0)
    == true
  expect Branch.all.all(branch => solve(scene, branch) is :past_limit(_))
}

test "an arc is refused if its water passes just over the landing point and hits a wall" {
  var scene = sample(44, obstacles: [Obstacle { kind: :fence, at: 70 }])
  scene.layout.aim.x = 69.6
  expect end_of(scene.stream(-1.0)).x >= scene.layout.obstacles[0].left()
  expect solve(scene, :low) is :blocked(:fence, _)
  scene.layout.aim.x = 69.5
  expect solve(scene, :low) is :offered(_)
}

test "an offered arc's water is drawn all the way to the arc's end" (seed: u32) {
  var scene = brink_scene(seed)
  fans = [0, 120].map(mark => Fan(parked_at(scene, mark).jet()))
  for mark in 0..=120 {
    scene.layout.truck_at = mark
    fan = fans[if scene.layout.facing() > 0 { 0 } else { 1 }]
    for arc in Branch.all.filter_map(branch => solve_with(fan, scene, branch).arc()) {
      expect length_of(scene.stream_until_stopped(arc.tilt)) >= length_of(arc.path) - 0.001
    }
  }
}

fn length_of(path: [Point]) -> F64 {
  var meters = 0.0
  for i in 1..path.size {
    meters += place_of(path[i - 1]).distance_to(place_of(path[i]))
  }

  meters
}
