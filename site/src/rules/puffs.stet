// The steps in which gusts are tried, and the stream that one of them makes.
import ./geometry { Point }
import ./scene { Scene }
import ./units { Degrees }

// One puff moves a stream by a few centimeters, so nothing finer is tried.
pub const puffs_in_a_knot = 64

// A gust from behind the truck, in sixty-fourths of a knot. One from ahead is negative.
pub type Puff = Int where -15 * puffs_in_a_knot <= it <= 15 * puffs_in_a_knot

pub fn in_knots(puff: Puff) -> F64 { F64(puff) / F64(puffs_in_a_knot) }

pub fn stream_in(scene: Scene, tilt: Degrees, puff: Puff) -> List<Point> {
  scene.stream(tilt, in_knots(puff))
}

// One of a band's streams. `whole` has nothing in its way, and `path` is as much as the band shows.
pub data GustStream { puff: Puff, whole: List<Point>, path: List<Point> }

// For a landing point on the ground, what counts is where the water would come down on open ground.
pub fn GustStream.new(scene: Scene, tilt: Degrees, puff: Puff) -> GustStream {
  whole = stream_in(scene, tilt, puff)
  path = if scene.layout.aim.y == 0 { whole } else { scene.layout.until_stopped(whole) }
  GustStream { puff, whole, path }
}
