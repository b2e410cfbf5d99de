import ./geometry { Point }

fn at(x: Int, y: Int) -> Point { Point { x, y } }

test "a stream that's blown back covers what's inside its curl, but not the ground below" {
  curl = [at(0, 400), at(1000, 2000), at(2000, 1000), at(500, 0)]
  expect covers(curl, at(400, 0))
  expect covers(curl, at(1500, 1000))
  expect not covers(curl, at(1500, 0))
  expect not covers(curl, at(1500, 1900))
}

test "a path is cut between its points" {
  path = [at(0, 100), at(100, 100), at(200, 100), at(300, 0)]
  expect up_to(path, at(140, 90)) == [at(0, 100), at(100, 100), at(140, 100)]
}

// With so few places, points often fall on a path's corners and on the edges of its bounds.
type Small = Int where -4 <= it <= 4

test "a ray's shortcuts change no answer" (first: (Small, Small), rest: List<(Small, Small)>) {
  path = ([first, first] + rest).map(((x, y)) => at(x * 10, y * 10))
  ray = Ray(path)
  for x in -55..=55 by 5 {
    for y in -55..=55 by 5 {
      point = at(x, y)
      expect ray.covers(point) == covers(path, point)
      if squared_miss(path, point) <= 10 * 10 { expect ray.may_come_within(point, 10) }
    }
  }
}
