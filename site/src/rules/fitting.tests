import ./flight { Jet, Model }
import ./units { Degrees }

fn measured(tilt: ThrowTilt, tailwind: Wind, distance: Distance) -> Throw {
  Throw { tilt, tailwind, height: 4, distance }
}

test "a fit finds the model that a separate simulation used" {
  throws = [
    measured(30, 0, 60.0), measured(30, -20, 40.5), measured(60, 20, 74.3), measured(2, 0, 30.0),
  ]
  expect best_fit(throws) == Model { speed: 34.0, drag: 0.013 }
}

test "a fit explains the throws of models from all over the range" {
  model = Model { speed: each(16.0, 35.0, 59.0), drag: each(0.0025, 0.02, 0.049) }
  throws = [(10, 0), (35, 0), (30, -8), (55, 10)].map(((tilt, tailwind)) => {
    distance = Jet { model, height: 4, tailwind: F64(tailwind) }.throw(Degrees(tilt))
    measured(Degrees(tilt), tailwind, units.nearest_tenth(distance))
  })

  fitted = best_fit(throws) else panic("four different throws should fit")
  expect typical_error(fitted, throws) < 0.1
}

test "the typical error is a root mean square" {
  throws = [measured(30, 0, 61.0), measured(30, 0, 53.0)]
  expect typical_error(Model { speed: 34.0, drag: 0.013 }, throws).is_near(5.0, 0.02)
}

test "throws that no stream could make give a strained fit" {
  expect best_fit([measured(0, 0, 290), measured(5, 0, 300)]).map(is_strained) == true
}
