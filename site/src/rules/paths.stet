// How a stream's path lies with respect to a point.
import ./geometry { Point, dot, passes_above, squared_distance }

// Whether the point is in the region under the path. A headwind can bend a stream back on itself,
// so this counts the times that it passes overhead, and two cancel out.
pub fn covers(path: [Point], point: Point) -> Bool {
  var is_under = false
  for i in 1..path.size {
    if (path[i - 1].x <= point.x) == (path[i].x <= point.x) { continue }
    if passes_above(path[i - 1], path[i], point) { is_under = not is_under }
  }

  is_under
}

// The path as far as where it comes nearest to the point.
pub fn up_to(path: [Point], point: Point) -> List<Point> {
  var steps = 1, end = path[0]
  for i in 1..path.size {
    nearest = nearest_between(path[i - 1], path[i], point)
    if squared_distance(nearest, point) < squared_distance(end, point) {
      (steps, end) = (i, nearest)
    }
  }

  path[..steps] + [end]
}

// A quick test, which is true of every path that comes within the distance, and of a few others.
pub fn may_come_within(path: [Point], point: Point, distance: Int) -> Bool {
  for i in 1..path.size {
    (a, b) = (path[i - 1], path[i])
    if min(a.x, b.x) - distance <= point.x <= max(a.x, b.x) + distance
        and min(a.y, b.y) - distance <= point.y <= max(a.y, b.y) + distance {
      return true
    }
  }

  false
}

pub fn end_of(path: [Point]) -> Point { path[path.size - 1] }

fn nearest_between(a: Point, b: Point, point: Point) -> Point {
  (along, length) = (dot(a, b, point), squared_distance(a, b))
  if along <= 0 { return a }
  if along >= length { return b }
  Point { x: a.x + (b.x - a.x) * along / length, y: a.y + (b.y - a.y) * along / length }
}
