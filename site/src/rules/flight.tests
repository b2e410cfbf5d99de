import ./fine { Launch, Place, expect_to_follow }
import ./scene { NozzleHeight }
import ./units { Degrees, Meters }

fn jet(speed: Speed, drag: Drag, tailwind: F64) -> Jet {
  Jet { model: Model { speed, drag }, height: 4.0, tailwind }
}

test "a stream that goes straight up stops at the height that the textbook gives" {
  // That's ln(1 + k v² / g) / 2k above the nozzle, or 32.55 m.
  top = jet(30.0, 0.01, 0.0).path(90).map(point => point.y).max()
  expect top == 3655
}

fn fine_launch(jet: Jet, tilt: Degrees) -> Launch {
  from = Place { x: 0.0, y: F64(jet.height) }
  Launch { speed: jet.model.speed, drag: jet.model.drag, from, wind: jet.tailwind, tilt: F64(tilt) }
}

test "throws match a fine simulation" {
  (shot, tilt, distance) = each(
    (jet(34.0, 0.013, 0.0), 30, 59.99),
    (jet(34.0, 0.013, -20.0), 30, 40.45),
    (jet(34.0, 0.013, 20.0), 60, 74.25),
    (jet(34.0, 0.013, 0.0), -15, 12.13),
    (jet(60.0, 0.05, -55.0), 45, -53.51),
    (jet(60.0, 0.002, 55.0), 45, 321.35),
  )
  expect shot.throw(Degrees(tilt)).is_near(distance, 0.03)
  expect fine_launch(shot, Degrees(tilt)).landing().is_near(distance, 0.01)
}

// The steady wind and a gust together.
type Knots = F64 where -55.0 <= it <= 55.0
type AnyTilt = Degrees where -90 <= it <= 90

test "any jet follows the fine simulation" (
  model: Model,
  height: NozzleHeight,
  tailwind: Knots,
  tilt: AnyTilt,
) {
  shot = Jet { model, height, tailwind }
  expect_to_follow(shot.path(tilt), fine_launch(shot, tilt).trace())
}

test "so do the jets at the ends of every range" {
  model = Model { speed: each(15.0, 60.0), drag: each(0.002, 0.05) }
  shot = Jet { model, height: Meters(each(3, 15)), tailwind: each(-55.0, 0.0, 55.0) }
  for degrees in -90..=90 by 15 {
    expect_to_follow(shot.path(Degrees(degrees)), fine_launch(shot, Degrees(degrees)).trace())
  }
}

test "each knot of headwind shortens the throw" {
  (tilt, tailwind) = (Degrees(each(-10, 0, 30, 70)), F64(each(-54..=55)))

  // In a tailwind that's about as fast as the water, there's too little drag to hold up a stream
  // that points down, and it lands a few millimeters sooner. The fine simulation agrees.
  if tilt < 0 and tailwind >= 50.0 { return }
  expect jet(34.0, 0.013, tailwind - 1.0).throw(tilt) < jet(34.0, 0.013, tailwind).throw(tilt)
}

test "a path runs from the nozzle to the ground" (model: Model) {
  path = jet(model.speed, model.drag, each(-55.0, 55.0)).path(Degrees(each(-90, 40, 90)))
  expect path.first() == Point { x: 0, y: 400 }
  expect path.last()?.y == 0
  expect path.all(point => point.y >= 0)
}
