import ./obstacles { Kind, Obstacle }
import ./paths { covers, end_of, up_to }
import ./samples { sample }
import ./scene { Scene }
import ./units { Degrees }

fn tilts(scene: Scene) -> List<Text> {
  Branch.all.filter_map(branch => solve(scene, branch).arc()).map(arc => "{arc.tilt}")
}

// The tilts in these tests come from a separate program, which bisected a much finer simulation.
test "both arcs are found in still air, into a headwind from either side, and above the ground" {
  expect tilts(sample(10)) == ["16.6", "59.6"]

  // The exact low tilt here is 12.94, but 13.0 passes 2 cm from the target and 12.9 falls 4 cm
  // short.
  expect tilts(sample(20, wind: -12)) == ["13.0", "52.3"]
  expect tilts(sample(100, wind: 12)) == ["13.0", "52.3"]

  var raised = sample(20)
  raised.layout.aim.y = 10
  expect tilts(raised) == ["24.5", "65.8"]
}

test "a headwind puts a target out of range" {
  expect solve(sample(10, wind: -12), each(Branch.low, Branch.high)) == :out_of_range
}

test "an arc past a limit is refused, with the tilt that it would need" {
  expect solve(sample(52), :low) == :past_limit(-24.5)
  expect solve(sample(20, wind: 12), :high) == :past_limit(76.5)
}

test "a tilt exactly at a limit is allowed" {
  var far = sample(10), near = sample(52)
  (far.truck.highest_tilt, near.truck.lowest_tilt) = (59.6, -24.5)
  expect tilts(far) == ["16.6", "59.6"] and tilts(near) == ["-24.5"]
  (far.truck.highest_tilt, near.truck.lowest_tilt) = (59.5, -24.4)
  expect tilts(far) == ["16.6"] and tilts(near).is_empty()
}

test "a fuselage blocks the low arc, and the high one goes over" {
  scene = sample(10, obstacles: [Obstacle { kind: :fuselage, at: 50 }])
  expect solve(scene, :low) is :blocked(:fuselage, _)
  expect tilts(scene) == ["59.6"]
}

test "an obstacle beyond the landing point isn't in the way, but a point inside it can't be hit" {
  var scene = sample(20, obstacles: [Obstacle { kind: :tower, at: 63 }])
  scene.layout.aim.y = 10
  expect solve(scene, :low) is :offered(_)
  scene.layout.aim.x = 63
  expect tilts(scene).is_empty()
}

test "whatever the stream sweeps over within its limits is offered" (given: Scene) {
  var scene = copy given
  scene.layout.obstacles.clear()
  if not scene.layout.has_room_for_truck() { return }

  // This slow search tries every tenth of a degree.
  (lowest, highest) = (scene.truck.lowest_tilt.units, scene.truck.highest_tilt.units)
  (jet, target) = (scene.jet(), scene.layout.aim_ahead())
  sweep =
    List.filled_by(highest - lowest + 1, i => covers(jet.path(Degrees.units(lowest + i)), target))
  if sweep.has(true) and sweep.has(false) { expect not tilts(scene).is_empty() }
}
