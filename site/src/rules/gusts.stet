// How far gusts move a stream while the nozzle is held still.
import ./geometry { Point, squared_distance }
import ./obstacles { Kind }
import ./paths { covers, end_of }
import ./scene { Scene }
import ./strikes { as_far_as, first_strike }
import ./units { Degrees }

// `overshoot` is how many meters past the landing point the stream goes, or negative if it's short.
pub data Edge { path: List<Point>, overshoot: F64 }

// The stream in the strongest gust from ahead, and in the strongest from behind.
pub data Band { against: Edge, behind: Edge, outline: List<Point>, strikes: Kind? }

pub fn band(scene: Scene, tilt: Degrees) -> Band {
  claim result.strikes == first_strike(scene, tilt)?.kind

  gust = F64(scene.weather.gust)
  (against, behind) = (edge(scene, tilt, -gust), edge(scene, tilt, gust))
  outline = against.path + [scene.layout.aim.point()] + behind.path.reversed()
  Band { against, behind, outline, strikes: first_strike(scene, tilt)?.kind }
}

fn edge(scene: Scene, tilt: Degrees, gust: F64) -> Edge {
  (target, stream) = (scene.layout.aim.point(), scene.stream(tilt, gust))
  path = as_far_as(stream, target)
  miss = F64(squared_distance(end_of(path), target)).sqrt() / 100.0
  Edge { path, overshoot: if covers(stream, target) { miss } else { -miss } }
}
