// Compares the search with a slow one, which tries every tenth of a degree from straight down to
// straight up.
import ./aiming { solve, solve_with }
import ./arcs { Arc, Branch, Outcome }
import ./fan { Fan }
import ./fine { Place, aim_of, depth_in, place_of }
import ./geometry { Point, squared_distance }
import ./obstacles { Kind, Obstacle, first_hit }
import ./paths { covers, end_of, up_to }
import ./samples { busy_scene, sample }
import ./scene { Aim, Scene }
import ./units { Degrees, Meters }

// `miss` is the square of the centimeters by which the stream passes the landing point.
data Try { tilt: Degrees, is_over: Bool, miss: Int }

fn every_try(scene: Scene) -> List<Try> {
  (jet, target) = (scene.jet(), scene.layout.aim_ahead())
  List.filled_by(1801, i => {
    tilt = Degrees.units(i - 900)
    path = jet.path(tilt)
    Try {
      tilt,
      is_over: covers(path, target),
      miss: squared_distance(end_of(up_to(path, target)), target),
    }
  })
}

// The low arc is where a rising stream moves out over the target, and the high arc is where it
// draws back. Rounding can make that happen more than once at the limit of its reach.
fn crossings(tries: [Try], branch: Branch) -> List<Degrees> {
  var tilts = List<Degrees>()
  for i in 1..tries.size {
    (below, above) = (tries[i - 1], tries[i])
    if below.is_over != above.is_over and above.is_over == (branch == :low) {
      tilts.push(if below.miss <= above.miss { below.tilt } else { above.tilt })
    }
  }

  tilts
}

fn outcome_at(scene: Scene, tilt: Degrees) -> Outcome {
  if not scene.truck.lowest_tilt <= tilt <= scene.truck.highest_tilt { return :past_limit(tilt) }
  path = up_to(scene.stream(tilt), scene.layout.aim.point())
  for flown in [path, if scene.layout.aim.y == 0 { scene.stream(tilt) } else { path }] {
    hit = first_hit(flown, scene.layout.obstacles) else continue
    return :blocked(hit.obstacle.kind, hit.cut(flown))
  }

  // The water itself may stop on something before the point, though the drawn arc is clear.
  (stream, obstacles) = (scene.stream(tilt), scene.layout.obstacles)
  if first_hit(stream, obstacles) is some(hit) and hit.step == path.size - 1 {
    (a, b) = (place_of(stream[hit.step - 1]), place_of(stream[hit.step]))
    nearest = best_between(a, b, place => -place.distance_to(aim_of(scene)))
    depths = obstacles.map(it => depth_in(it, best_between(a, nearest, at => depth_in(it, at))))
    if depths.any(depth => depth > -1e-7) { return :blocked(hit.obstacle.kind, hit.cut(stream)) }
  }

  :offered(Arc { tilt, path })
}

// The place on the line that scores most. It tries a hundred, and closes in on the best.
fn best_between(a: Place, b: Place, score: fn(Place) -> F64) -> Place {
  var from = a, to = b
  for _ in 0..5 {
    places = List.filled_by(101, i => Place {
      x: from.x + (to.x - from.x) * F64(i) / 100.0,
      y: from.y + (to.y - from.y) * F64(i) / 100.0,
    })

    best = List.filled_by(101, i => i).max_by(i => score(places[i])) else panic("there are places")
    (from, to) = (places[max(best - 1, 0)], places[min(best + 1, 100)])
  }

  from
}

fn expect_to_agree(scene: Scene) {
  if not scene.layout.has_room_for_truck() {
    expect Branch.all.all(branch => solve(scene, branch) == :no_room)
    return
  }

  tries = every_try(scene)
  for branch in Branch.all {
    (outcome, tilts) = (solve(scene, branch), crossings(tries, branch))
    if tries.all(it => it.miss == 0) {
      // The landing point is on the nozzle, where one tilt is as good as another.
      expect outcome == :out_of_range or tries.any(it => outcome_at(scene, it.tilt) == outcome)
    } else if not tilts.is_empty() {
      expect tilts.any(tilt => outcome_at(scene, tilt) == outcome)
    } else if outcome != :out_of_range {
      // A stream that never goes over the target may still pass within 5 cm of it.
      expect tries.all(it => not it.is_over)
      expect tries.any(it => it.miss <= 5 * 5 and outcome_at(scene, it.tilt) == outcome)
    }
  }

  // The harm is to call a target out of range when some nozzle could put water right on it.
  if tries.any(it => -45 <= it.tilt <= 85 and it.miss <= 3 * 3) {
    expect Branch.all.any(branch => solve(scene, branch) != :out_of_range)
  }
}

test "each arc is offered, or refused for the same reason, as in the slow search" (seed: u32) {
  expect_to_agree(busy_scene(seed))
}

test "the same goes for scenes at the ends of the ranges" (scene: Scene) { expect_to_agree(scene) }

test "the busy scenes give each arc every kind of outcome" {
  branch = each(Branch.low, Branch.high)
  outcomes = List.filled_by(200, seed => solve(busy_scene(seed), branch))
  expect outcomes.count(it => it is :offered(_)) >= 20
  expect outcomes.count(it => it is :blocked(_, _)) >= 5
  expect outcomes.count(it => it is :past_limit(_)) >= 5
  expect outcomes.has(:out_of_range) and outcomes.has(:no_room)
}

// A target that's picked at random is seldom in the places that are hardest to find.
test "a target that's put on a stream is found, even near its top" (seed: u32, share: u8) {
  var scene = busy_scene(seed)
  stream = scene.stream(scene.truck.highest_tilt)
  point = stream[(stream.size - 1) * Int(share) / 255]
  if point.y > 3000 or not 0 <= point.x <= 12_000 { return }
  scene.layout.aim = Aim {
    x: Meters.units((point.x + 5) / 10),
    y: Meters.units((point.y + 5) / 10),
  }

  expect_to_agree(scene)
}

test "a target is found where a headwind blows the stream back along its own line" {
  var scene = sample(10, wind: -40)
  scene.layout.aim = Aim { x: Meters.units(each(205..=225)), y: 20 }
  expect_to_agree(scene)
  expect Branch.all.all(branch => solve(scene, branch) is :offered(_))
}

test "a target is found at the limit of the stream's reach, between two whole degrees" {
  var scene = sample(0, wind: -4)
  scene.layout.aim = Aim { x: 53, y: 6.4 }
  expect_to_agree(scene)
  expect Branch.all.all(branch => solve(scene, branch) is :offered(_))
  scene.layout.aim.x = each(53.1, 53.2)
  expect Branch.all.all(branch => solve(scene, branch) == :out_of_range)
}

test "the same goes for a stream with much drag, which the generated scenes once missed" {
  var scene = sample(16, wind: 16)
  (scene.model.speed, scene.model.drag) = (50.0, 0.043927322397417985)
  (scene.truck.nozzle_height, scene.truck.highest_tilt) = (3, 56.1)
  scene.layout.aim = Aim { x: 4.6, y: 22.6 }
  expect_to_agree(scene)
  expect solve(scene, :low) is :offered(_)
}

test "in still air, a landing point on the nozzle itself is too close" {
  var scene = sample(10)
  scene.layout.aim = Aim { x: 10, y: 4 }
  expect_to_agree(scene)
  expect Branch.all.all(branch => solve(scene, branch) == :past_limit(-90))
}

// About one arc in 3,000 behind a fence grazes it, so this tries each mark and many points.
test "at the brink of an obstacle, an arc is blocked exactly if its water stops before the point" {
  set_time_limit(120s)
  obstacle = Obstacle { kind: each(Kind.fence, Kind.container, Kind.fuselage), at: 60 }
  var scene = sample(0), grazes = 0
  fan = Fan(scene.jet())
  for mark in 0..=120 {
    for (x, y) in List.filled_by(142, i => (570 + i / 2, obstacle.kind.height / 10 - i % 2)) {
      (scene.layout.truck_at, scene.layout.obstacles) = (mark, [])
      scene.layout.aim = Aim { x: Meters.units(x), y: Meters.units(y) }
      arc = solve_with(fan, scene, :low).arc() else continue

      scene.layout.obstacles = [obstacle]
      outcome = solve_with(fan, scene, :low)
      expect outcome == :no_room or outcome == outcome_at(scene, arc.tilt)
      if outcome is :blocked(_, _) and first_hit(arc.path, [obstacle]) is none { grazes += 1 }
    }
  }

  expect grazes > 0
}
