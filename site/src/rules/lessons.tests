import ./aiming { solve }
import ./arcs { Branch }
import ./fitting { best_fit }
import ./parking { parked_at }

fn offered(scene: Scene) -> List<Branch> {
  Branch.all.filter(it => solve(scene, it) is :offered(_))
}

test "each lesson shows what its title says" {
  var scene = first_scene()
  expect offered(scene) == [Branch.low, Branch.high]
  Lesson.lob.set_up(edit scene)
  expect offered(scene) == [Branch.high]
  Lesson.upwind.set_up(edit scene)
  expect offered(scene).is_empty() and offered(parked_at(scene, 104)) == [Branch.low]
  Lesson.cooling.set_up(edit scene)
  expect offered(scene) == [Branch.high]
}

expect best_fit(sample_throws) == first_scene().model
