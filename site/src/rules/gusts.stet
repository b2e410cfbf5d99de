// How far gusts move a stream while the nozzle is held still.
import ./geometry { Point, squared_distance }
import ./paths { end_of, up_to }
import ./scene { Scene }
import ./strikes { Strike, first_strike }
import ./units { Degrees }

// A knot changes a path's length by a step or two, so more than this is a jump past an obstacle.
const most_steps_apart = 5

// In knots. A change of this much moves a stream by a few centimeters.
const finest_gust = 1.0 / 64.0

// `overshoot` is how many meters past the landing point the stream stops, along the ground, or
// negative if it's short. `miss` is how near it would pass that point with nothing in its way.
data Edge { gust: F64, path: List<Point>, overshoot: F64, miss: F64 }

// `shortest` and `longest` are the least and the greatest overshoot. Only a raised landing point
// has a `widest_miss`.
pub data Band {
  outlines: List<List<Point>>,
  shortest: F64,
  longest: F64,
  widest_miss: F64?,
  strike: Strike?,
}

// The strongest gusts aren't always the ones that miss by most, so this takes in every whole knot.
pub fn band(scene: Scene, tilt: Degrees) -> Band {
  claim result.strike == first_strike(scene, tilt)

  strongest = scene.weather.gust
  edges = List.filled_by(2 * strongest + 1, i => edge(scene, tilt, F64(i - strongest)))
  var shortest = edges[0].overshoot, longest = edges[0].overshoot
  for it in edges {
    (shortest, longest) = (min(shortest, it.overshoot), max(longest, it.overshoot))
  }

  var drawn: List<Edge> = [edges[0]]
  for i in 1..edges.size {
    drawn += between(scene, tilt, edges[i - 1], edges[i]) + [edges[i]]
  }

  Band {
    outlines: outlines(drawn),
    shortest,
    longest,
    widest_miss: if scene.layout.aim.y > 0 { edges.map(it => it.miss).max() } else { none },
    strike: first_strike(scene, tilt),
  }
}

// For a landing point on the ground, what counts is where the water would come down on open ground.
fn edge(scene: Scene, tilt: Degrees, gust: F64) -> Edge {
  (aim, stream) = (scene.layout.aim.point(), scene.stream(tilt, gust))
  miss = F64(squared_distance(end_of(up_to(stream, aim)), aim)).sqrt() / 100.0
  path = if aim.y == 0 { stream } else { scene.layout.cut_off(stream) }
  overshoot = F64((end_of(path).x - aim.x) * scene.layout.facing()) / 100.0
  Edge { gust, path, overshoot, miss }
}

fn is_jump(one: Edge, other: Edge) -> Bool {
  (one.path.size - other.path.size).abs() > most_steps_apart
}

// The streams to draw between two others, so that the band follows an obstacle's skin, and has no
// gap where the water begins to get past it.
fn between(scene: Scene, tilt: Degrees, first: Edge, last: Edge) -> List<Edge> {
  is_level = (end_of(first.path).y - end_of(last.path).y).abs() <= 50
  if (is_level and not is_jump(first, last)) or last.gust - first.gust <= finest_gust { return [] }
  middle = edge(scene, tilt, (first.gust + last.gust) / 2.0)
  between(scene, tilt, first, middle) + [middle] + between(scene, tilt, middle, last)
}

// One gust's stream may stop on an obstacle, and the next one's go far past it. A single outline
// would then take in the obstacle's shadow, so a new one starts there.
fn outlines(edges: [Edge]) -> List<List<Point>> {
  var found = List<List<Point>>(), first = 0
  for i, last in edges {
    if edges.get(i + 1) is some(next) and not is_jump(last, next) { continue }
    ends = edges[min(first + 1, i)..i].map(it => end_of(it.path))
    found.push(edges[first].path + ends + last.path.reversed())
    first = i + 1
  }

  found
}
