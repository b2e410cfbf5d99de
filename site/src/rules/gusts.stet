// How far gusts move a stream while the nozzle stays still.
import ./geometry { Point }
import ./outlines { outlines_around }
import ./paths { end_of, squared_miss }
import ./puffs { GustStream, puffs_in_a_knot }
import ./scene { Layout, Scene }
import ./strikes { Strike, first_strike }
import ./units { Degrees }

// The figures are in meters. `shortest` and `longest` are the least and the greatest overshoot, and
// only a raised landing point has a `widest_miss`.
pub data Band {
  outlines: List<List<Point>>,
  shortest: F64,
  longest: F64,
  widest_miss: F64?,
  strike: Strike?,
}

// The strongest gusts aren't always the ones that miss by most, so this takes in every whole knot.
pub fn band(scene: Scene, tilt: Degrees) -> Band {
  claim result.strike == first_strike(scene, tilt)

  (layout, strongest) = (scene.layout, scene.weather.gust)
  streams = List.filled_by(
    2 * strongest + 1,
    i => GustStream(scene, tilt, (i - strongest) * puffs_in_a_knot),
  )
  overshoots = streams.map(it => overshoot(it, layout))

  Band {
    outlines: outlines_around(streams, scene, tilt),
    shortest: overshoots.min() else panic("a band has its steady stream"),
    longest: overshoots.max() else panic("a band has its steady stream"),
    widest_miss: if layout.aim.y > 0 { streams.map(it => miss(it, layout)).max() } else { none },
    strike: first_strike(scene, tilt),
  }
}

// How far past the landing point the stream stops, along the ground. It's negative if it's short.
fn overshoot(stream: GustStream, layout: Layout) -> F64 {
  F64((end_of(stream.path).x - layout.aim.point().x) * layout.facing()) / 100.0
}

// How near the stream would pass the landing point with nothing in its way.
fn miss(stream: GustStream, layout: Layout) -> F64 {
  F64(squared_miss(stream.whole, layout.aim.point())).sqrt() / 100.0
}
