// How far gusts move a stream while the nozzle is held still.
import ./geometry { Point, squared_distance }
import ./paths { covers, end_of, up_to }
import ./scene { Scene }
import ./strikes { Strike, first_strike }
import ./units { Degrees }

// A knot changes a path's length by a step or two, so more than this is a jump to another leg.
const most_steps_apart = 5

// `overshoot` is how many meters past the landing point the stream goes, or negative if it's short.
data Edge { path: List<Point>, overshoot: F64 }

// `shortest` and `longest` are the least and the greatest overshoot.
pub data Band { outlines: List<List<Point>>, shortest: F64, longest: F64, strike: Strike? }

// The strongest gusts aren't always the ones that miss by most, so this takes in every whole knot.
pub fn band(scene: Scene, tilt: Degrees) -> Band {
  claim result.strike == first_strike(scene, tilt)

  strongest = scene.weather.gust
  edges = List.filled_by(2 * strongest + 1, i => edge(scene, tilt, F64(i - strongest)))
  var shortest = edges[0].overshoot, longest = edges[0].overshoot
  for it in edges {
    (shortest, longest) = (min(shortest, it.overshoot), max(longest, it.overshoot))
  }

  Band { outlines: outlines(edges), shortest, longest, strike: first_strike(scene, tilt) }
}

fn edge(scene: Scene, tilt: Degrees, gust: F64) -> Edge {
  (target, stream) = (scene.layout.aim.point(), scene.stream(tilt, gust))
  path = if target.y == 0 { copy stream } else { up_to(stream, target) }
  miss = F64(squared_distance(end_of(path), target)).sqrt() / 100.0
  Edge { path, overshoot: if covers(stream, target) { miss } else { -miss } }
}

// One gust's stream may come nearest to a raised target on its way down, and the next one's on its
// way up. A single outline would then leave out the streams before it, so a new one starts there.
fn outlines(edges: [Edge]) -> List<List<Point>> {
  var found = List<List<Point>>(), first = 0
  for i, last in edges {
    if edges.get(i + 1) is some(next)
        and (next.path.size - last.path.size).abs() <= most_steps_apart {
      continue
    }

    ends = edges[min(first + 1, i)..i].map(between => end_of(between.path))
    found.push(edges[first].path + ends + last.path.reversed())
    first = i + 1
  }

  found
}
