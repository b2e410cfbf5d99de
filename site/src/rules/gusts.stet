// How far gusts move a stream while the nozzle is held still.
import ./geometry { Point, squared_distance }
import ./obstacles { Kind, first_hit }
import ./paths { covers, end_of, up_to }
import ./scene { Scene }
import ./units { Degrees }

// `overshoot` is how many meters past the landing point the stream goes, or negative if it's short.
pub data Edge { path: List<Point>, overshoot: F64 }

// The stream in the strongest gust from ahead, and in the strongest from behind.
pub data Band { against: Edge, behind: Edge, outline: List<Point>, strikes: Kind? }

pub fn band(scene: Scene, tilt: Degrees) -> Band {
  gust = F64(scene.weather.gust)
  (against, behind) = (edge(scene, tilt, -gust), edge(scene, tilt, gust))

  // The outline is closed, so it also crosses an obstacle that stands between the two edges.
  outline = against.path + [scene.layout.aim.point()] + behind.path.reversed()
  Band { against, behind, outline, strikes: first_hit(outline, scene.layout.obstacles)?.kind }
}

// For a landing point on the ground, what counts is where the water comes down. For one above it,
// it's how near the water passes.
fn edge(scene: Scene, tilt: Degrees, gust: F64) -> Edge {
  (target, stream) = (scene.layout.aim.point(), scene.stream(tilt, gust))
  path = if target.y == 0 { stream } else { up_to(stream, target) }
  miss = F64(squared_distance(end_of(path), target)).sqrt() / 100.0
  Edge { path, overshoot: if covers(stream, target) { miss } else { -miss } }
}
