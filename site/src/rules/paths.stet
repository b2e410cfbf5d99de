// How a stream's path lies with respect to a point.
import ./geometry { Centimeters, Point, cross, dot, passes_above, squared_distance }

// Whether the point is in the region under the path. A headwind can bend a stream back on itself,
// so this counts the times that it passes overhead, and two cancel out.
pub fn covers(path: [Point], point: Point) -> Bool {
  var is_under = false
  for i in 1..path.size {
    if (path[i - 1].x <= point.x) == (path[i].x <= point.x) { continue }
    if passes_above(path[i - 1], path[i], point) { is_under = not is_under }
  }

  is_under
}

// The path as far as where it comes nearest to the point.
pub fn up_to(path: [Point], point: Point) -> List<Point> {
  // An arc can't skip an obstacle by leaving out a step, or bend aside to meet its target.
  claim result.size >= 2 and result[..result.size - 1] == path[..result.size - 1]
  claim is_reached_by(path, result.size - 1, result[result.size - 1])

  var steps = 1, end = path[0]
  for i in 1..path.size {
    nearest = nearest_between(path[i - 1], path[i], point)
    if squared_distance(nearest, point) < squared_distance(end, point) {
      (steps, end) = (i, nearest)
    }
  }

  path[..steps] + [end]
}

// How near the path passes the point, in centimeters. It's squared, which keeps it exact.
pub fn squared_miss(path: [Point], point: Point) -> Int {
  squared_distance(end_of(up_to(path, point)), point)
}

// Whether `end` is on the path's step of that number, or the path hasn't left its start.
spec fn is_reached_by(path: [Point], step: Int, end: Point) -> Bool {
  (step == 1 and end == path[0])
    or (1 <= step < path.size and is_on_line(end, path[step - 1], path[step]))
}

// Whether the point is between a and b, but for rounding each coordinate to a centimeter.
spec fn is_on_line(point: Point, a: Point, b: Point) -> Bool {
  min(a.x, b.x) <= point.x <= max(a.x, b.x)
    and min(a.y, b.y) <= point.y <= max(a.y, b.y)
    and cross(a, b, point).abs() <= (b.x - a.x).abs() + (b.y - a.y).abs()
}

pub fn end_of(path: [Point]) -> Point { path[path.size - 1] }

fn nearest_between(a: Point, b: Point, point: Point) -> Point {
  claim is_on_line(result, a, b)

  (along, length) = (dot(a, b, point), squared_distance(a, b))
  if along <= 0 { return a }
  if along >= length { return b }
  proof rounding_stays_on_line(b.x - a.x, b.y - a.y, along, length)
  Point { x: a.x + (b.x - a.x) * along / length, y: a.y + (b.y - a.y) * along / length }
}

proof fn rounding_stays_on_line(run: Int, rise: Int, part: Int, whole: Int) {
  require 0 < part < whole

  spec x = run * part / whole
  spec y = rise * part / whole
  claim min(run, 0) <= x <= max(run, 0) and min(rise, 0) <= y <= max(rise, 0)
  claim (run * y - rise * x).abs() <= run.abs() + rise.abs()

  (lost_x, lost_y) = (run * part - x * whole, rise * part - y * whole)

  // All that takes the point off the line is what the two divisions lost.
  prove (run * y - rise * x) * whole == rise * lost_x - run * lost_y
  prove (rise * lost_x).abs() <= rise.abs() * whole
  prove (run * lost_y).abs() <= run.abs() * whole
}

// A path that knows how far forward and how high it goes, so that most points needn't be compared
// with each of its steps.
pub type Ray { pub readonly path: List<Point>, front: Centimeters, top: Centimeters }

pub fn Ray.new(take path: List<Point>) -> Ray {
  var front = path[0].x, top = path[0].y
  for point in path { (front, top) = (max(front, point.x), max(top, point.y)) }
  Ray { path, front, top }
}

pub fn Ray.covers(self, point: Point) -> Bool {
  point.x < @front and point.y < @top and covers(@path, point)
}

// This is true of every path that comes within the distance, and of a few others.
pub fn Ray.may_come_within(self, point: Point, distance: Centimeters) -> Bool {
  if point.x > @front + distance or point.y > @top + distance { return false }
  for i in 1..@path.size {
    (a, b) = (@path[i - 1], @path[i])
    is_level = min(a.y, b.y) - distance <= point.y <= max(a.y, b.y) + distance
    if is_level and min(a.x, b.x) - distance <= point.x <= max(a.x, b.x) + distance { return true }
  }

  false
}
