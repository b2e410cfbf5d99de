import ./flight { Model }
import ./geometry { Point }
import ./obstacles { Mark, Obstacle }

// A truck that aims at a fire at the 60 m mark.
pub fn sample(
  truck_at: Mark,
  wind: Wind = 0,
  gust: Gust = 0,
  obstacles: List<Obstacle> = [],
) -> Scene {
  Scene {
    truck: Truck {},
    model: Model { speed: 34.0, drag: 0.013 },
    weather: Weather { wind, gust },
    layout: Layout { truck_at, fire_at: 60, aim: Aim { x: 60 }, obstacles },
  }
}

test "a truck beyond the landing point turns round, and the same wind is then against it" {
  scene = sample(100, wind: 20)
  expect scene.tailwind() == -20
  expect scene.stream(30).first() == Point { x: 10_000, y: 400 }
  expect scene.stream(30).last() == Point { x: 10_000 - 4045, y: 0 }
}

test "the whole length of the truck needs room" {
  at = each(0..=120)
  scene = sample(at, obstacles: [
    Obstacle { kind: :container, at: 20 },
    Obstacle { kind: :container, at: 100 },
  ])
  expect scene.layout.has_room_for_truck() == (at is not (18..=32 | 59..=61 | 88..=102))
}
