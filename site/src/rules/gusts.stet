// How far gusts move a stream while the nozzle is held still.
import ./geometry { Point, cross }
import ./paths { end_of, squared_miss }
import ./scene { Scene }
import ./strikes { Strike, first_strike }
import ./units { Degrees }

// A knot changes a path's length by a step or two, so more than this is a jump past an obstacle.
const most_steps_apart = 5

// In knots. A change of this much moves a stream by a few centimeters.
const finest_gust = 1.0 / 64.0

// `overshoot` is how many meters past the landing point the stream stops, along the ground, or
// negative if it's short. `miss` is how near it would pass that point with nothing in its way.
// `crossing` is the point of the path at which a stronger gust's stream goes from under it to over.
data Edge { gust: F64, path: List<Point>, overshoot: F64, miss: F64, crossing: Size }

// `shortest` and `longest` are the least and the greatest overshoot. Only a raised landing point
// has a `widest_miss`.
pub data Band {
  outlines: List<List<Point>>,
  shortest: F64,
  longest: F64,
  widest_miss: F64?,
  strike: Strike?,
}

// The strongest gusts aren't always the ones that miss by most, so this takes in every whole knot.
pub fn band(scene: Scene, tilt: Degrees) -> Band {
  claim result.strike == first_strike(scene, tilt)

  strongest = scene.weather.gust
  edges = List.filled_by(2 * strongest + 1, i => edge(scene, tilt, F64(i - strongest)))
  var shortest = edges[0].overshoot, longest = edges[0].overshoot
  for it in edges {
    (shortest, longest) = (min(shortest, it.overshoot), max(longest, it.overshoot))
  }

  var drawn: List<Edge> = [edges[0]]
  for i in 1..edges.size {
    drawn += between(scene, tilt, edges[i - 1], edges[i]) + [edges[i]]
  }

  Band {
    outlines: outlines(drawn),
    shortest,
    longest,
    widest_miss: if scene.layout.aim.y > 0 { edges.map(it => it.miss).max() } else { none },
    strike: first_strike(scene, tilt),
  }
}

// For a landing point on the ground, what counts is where the water would come down on open ground.
fn edge(scene: Scene, tilt: Degrees, gust: F64) -> Edge {
  (aim, stream) = (scene.layout.aim.point(), scene.stream(tilt, gust))
  miss = F64(squared_miss(stream, aim)).sqrt() / 100.0
  path = if aim.y == 0 { stream } else { scene.layout.until_stopped(stream) }
  overshoot = F64((end_of(path).x - aim.x) * scene.layout.facing()) / 100.0
  crossing = last_over(stream, scene.stream(tilt, gust + 1.0), scene.layout.facing())
  Edge { gust, path, overshoot, miss, crossing: min(crossing, path.size - 1) }
}

// The last point at which the stream is over the other one, or its start if it never is.
fn last_over(stream: [Point], other: [Point], facing: Int) -> Size {
  // The step to the ground is left out, since it can be too short to have a direction.
  for i in reverse 1..min(stream.size, other.size) - 2 {
    if cross(stream[i], stream[i + 1], other[i]) * facing < 0 { return i }
  }

  0
}

fn is_jump(one: Edge, other: Edge) -> Bool {
  (one.path.size - other.path.size).abs() > most_steps_apart
}

// The streams to draw between two others, so that the band follows an obstacle's skin, and has no
// gap where the water begins to get past it.
fn between(scene: Scene, tilt: Degrees, first: Edge, last: Edge) -> List<Edge> {
  is_level = (end_of(first.path).y - end_of(last.path).y).abs() <= 50
  if (is_level and not is_jump(first, last)) or last.gust - first.gust <= finest_gust { return [] }
  middle = edge(scene, tilt, (first.gust + last.gust) / 2.0)
  between(scene, tilt, first, middle) + [middle] + between(scene, tilt, middle, last)
}

// One gust's stream may stop on an obstacle, and the next one's go far past it. A single outline
// would then take in the obstacle's shadow, so a new one starts there.
fn outlines(edges: [Edge]) -> List<List<Point>> {
  var found = List<List<Point>>(), first = 0
  for i, last in edges {
    if edges.get(i + 1) is some(next) and not is_jump(last, next) { continue }
    found.push(outline(edges[first..=i]))
    first = i + 1
  }

  found
}

// The streams cross one another, so a single loop round the outer two would leave a notch. This
// makes one loop as far as their crossings, and another from there on. Both go the same way round,
// so they don't cancel where they overlap.
fn outline(edges: [Edge]) -> List<Point> {
  (first, last) = (edges[0], edges[edges.size - 1])
  seam = through_crossings(edges).reversed()
  ends = edges[min(1, edges.size - 1)..edges.size - 1].map(it => end_of(it.path))
  later = first.path[first.crossing + 1..] + ends + last.path[last.crossing + 1..].reversed()
  last.path[..last.crossing] + seam + later + seam + first.path[..first.crossing].reversed()
}

// Where streams all but coincide, rounding scatters their crossings. So this follows each stream
// from the one before's crossing to its own, since a straight line would cut across dry air.
fn through_crossings(edges: [Edge]) -> List<Point> {
  var points = List<Point>(), from = edges[0].crossing
  for it in edges {
    (start, end) = (min(from, it.path.size - 1), it.crossing)
    points += if start <= end { it.path[start..=end] } else { it.path[end..=start].reversed() }
    from = end
  }

  points
}
