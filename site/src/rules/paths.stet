// How a stream's path lies with respect to a point.
import ./geometry { Centimeters, Point, dot, passes_above, squared_distance }

// Whether the point is in the region under the path. A headwind can bend a stream back on itself,
// so this counts the times that it passes overhead, and two cancel out.
pub fn covers(path: [Point], point: Point) -> Bool {
  var is_under = false
  for i in 1..path.size {
    if (path[i - 1].x <= point.x) == (path[i].x <= point.x) { continue }
    if passes_above(path[i - 1], path[i], point) { is_under = not is_under }
  }

  is_under
}

// The path as far as where it comes nearest to the point.
pub fn up_to(path: [Point], point: Point) -> List<Point> {
  var steps = 1, end = path[0]
  for i in 1..path.size {
    nearest = nearest_between(path[i - 1], path[i], point)
    if squared_distance(nearest, point) < squared_distance(end, point) {
      (steps, end) = (i, nearest)
    }
  }

  path[..steps] + [end]
}

pub fn end_of(path: [Point]) -> Point { path[path.size - 1] }

fn nearest_between(a: Point, b: Point, point: Point) -> Point {
  (along, length) = (dot(a, b, point), squared_distance(a, b))
  if along <= 0 { return a }
  if along >= length { return b }
  Point { x: a.x + (b.x - a.x) * along / length, y: a.y + (b.y - a.y) * along / length }
}

// A path that knows how far forward and how high it goes, so that most points needn't be compared
// with each of its steps.
pub type Ray { pub readonly path: List<Point>, front: Centimeters, top: Centimeters }

pub fn Ray.new(take path: List<Point>) -> Ray {
  var front = path[0].x, top = path[0].y
  for point in path { (front, top) = (max(front, point.x), max(top, point.y)) }
  Ray { path, front, top }
}

pub fn Ray.covers(self, point: Point) -> Bool {
  point.x < @front and point.y < @top and covers(@path, point)
}

// This is true of every path that comes within the distance, and of a few others.
pub fn Ray.may_come_within(self, point: Point, distance: Centimeters) -> Bool {
  if point.x > @front + distance or point.y > @top + distance { return false }
  for i in 1..@path.size {
    (a, b) = (@path[i - 1], @path[i])
    is_level = min(a.y, b.y) - distance <= point.y <= max(a.y, b.y) + distance
    if is_level and min(a.x, b.x) - distance <= point.x <= max(a.x, b.x) + distance { return true }
  }

  false
}
