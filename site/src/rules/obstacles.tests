import ./geometry { Point }

const yard = [Obstacle { kind: :fuselage, at: 30 }, Obstacle { kind: :fence, at: 15 }]

fn level_path(y: Int) -> List<Point> { List.filled_by(5, i => Point { x: i * 1000, y }) }

test "the first obstacle along the path is the one that's hit, whatever their order" {
  expect first_hit(level_path(500), yard) == Hit { kind: :fence, step: 2 }
  expect first_hit(level_path(800), yard) == Hit { kind: :fuselage, step: 3 }
  expect first_hit(level_path(801), yard) is none
  expect first_hit(level_path(0), []) is none
}

test "water can't pass through a fuselage's stand" {
  expect first_hit(level_path(100), yard[..1])?.kind == Kind.fuselage
}

test "a stream stops at the face of a fence" {
  [_, _, end] = until_stopped(level_path(500), yard) else panic("it should have three points")
  expect 1470 <= end.x <= 1486
}

test "of two obstacles within one step, the nearer is the one that's hit" {
  (tower, fence) = (Obstacle { kind: :tower, at: 58 }, Obstacle { kind: :fence, at: 55 })
  step = [Point { x: 5450, y: 220 }, Point { x: 5560, y: 180 }]
  expect first_hit(step, each([tower, fence], [fence, tower]))?.kind == Kind.fence
}
