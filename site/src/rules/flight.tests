import ./units { Degrees }

fn jet(speed: Speed, drag: Drag, tailwind: F64) -> Jet {
  Jet { model: Model { speed, drag }, height: 4.0, tailwind }
}

test "a stream that goes straight up stops at the height that the textbook gives" {
  // That's ln(1 + k v² / g) / 2k above the nozzle, or 32.55 m.
  top = jet(30.0, 0.01, 0.0).path(90).map(point => point.y).max()
  expect top == 3655
}

// These distances come from a separate program, which took plain steps of ten microseconds.
test "throws match a fine simulation" {
  expect jet(34.0, 0.013, 0.0).throw(30).is_near(59.99, 0.03)
  expect jet(34.0, 0.013, -20.0).throw(30).is_near(40.45, 0.03)
  expect jet(34.0, 0.013, 20.0).throw(60).is_near(74.25, 0.03)
  expect jet(34.0, 0.013, 0.0).throw(-15).is_near(12.13, 0.03)
  expect jet(60.0, 0.05, -55.0).throw(45).is_near(-53.51, 0.03)
  expect jet(60.0, 0.002, 55.0).throw(45).is_near(321.35, 0.03)
}

test "each knot of headwind shortens the throw" {
  (tilt, tailwind) = (Degrees(each(-10, 0, 30, 70)), F64(each(-54..=55)))

  // In a tailwind that's about as fast as the water, there's too little drag to hold up a stream
  // that points down, and it lands a few millimeters sooner. The fine simulation agrees.
  if tilt < 0 and tailwind >= 50.0 { return }
  expect jet(34.0, 0.013, tailwind - 1.0).throw(tilt) < jet(34.0, 0.013, tailwind).throw(tilt)
}

test "a path runs from the nozzle to the ground" (model: Model) {
  path = jet(model.speed, model.drag, each(-55.0, 55.0)).path(Degrees(each(-90, 40, 90)))
  expect path.first() == Point { x: 0, y: 400 }
  expect path.last()?.y == 0
  expect path.all(point => point.y >= 0)
}
