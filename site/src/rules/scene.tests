import ./geometry { Point }
import ./obstacles { Obstacle }
import ./samples { sample }

test "a truck beyond the landing point turns round, and the same wind is then against it" {
  scene = sample(100, wind: 20)
  expect scene.tailwind() == -20
  expect scene.stream(30).first() == Point { x: 10_000, y: 400 }
  expect scene.stream(30).last() == Point { x: 10_000 - 4045, y: 0 }
}

test "the whole length of the truck needs room" {
  at = each(0..=120)
  scene = sample(at, obstacles: [
    Obstacle { kind: :container, at: 20 },
    Obstacle { kind: :container, at: 100 },
  ])
  expect scene.layout.has_room_for_truck() == (at is not (18..=32 | 59..=61 | 88..=102))
}
