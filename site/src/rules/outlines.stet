// The outlines that the page fills to draw a band.
import ./geometry { Point, cross }
import ./paths { end_of }
import ./puffs { GustStream, in_knots }
import ./scene { Scene }
import ./units { Degrees }

// A knot changes a path's length by a step or two, so more than this is a jump past an obstacle.
const most_steps_apart = 5

// One gust's stream may stop on an obstacle, and the next one's go far past it. A single outline
// would then take in the obstacle's shadow, so a new one starts there.
pub fn outlines_around(streams: [GustStream], scene: Scene, tilt: Degrees) -> List<List<Point>> {
  strands = strands_of(streams, scene, tilt)
  var found = List<List<Point>>(), first = 0
  for i, last in strands {
    if strands.get(i + 1) is some(next) and not is_jump(last.path, next.path) { continue }
    found.push(outline(strands[first..=i]))
    first = i + 1
  }

  found
}

fn is_jump(one: [Point], other: [Point]) -> Bool {
  (one.size - other.size).abs() > most_steps_apart
}

// A strand for each whole knot's stream, in order, and for any that have to be drawn between them.
fn strands_of(streams: [GustStream], scene: Scene, tilt: Degrees) -> List<Strand> {
  var strands: List<Strand> = [Strand(streams[0], scene, tilt)]
  for i in 1..streams.size {
    strands += between(streams[i - 1], streams[i], scene, tilt).map(it => Strand(it, scene, tilt))
    strands.push(Strand(streams[i], scene, tilt))
  }

  strands
}

// The streams to draw between two others, so that the band follows an obstacle's skin, and has no
// gap where the water begins to get past it.
fn between(first: GustStream, last: GustStream, scene: Scene, tilt: Degrees) -> List<GustStream> {
  is_level = (end_of(first.path).y - end_of(last.path).y).abs() <= 50
  if (is_level and not is_jump(first.path, last.path)) or last.puff - first.puff < 2 { return [] }
  middle = GustStream(scene, tilt, (first.puff + last.puff) / 2)
  between(first, middle, scene, tilt) + [middle] + between(middle, last, scene, tilt)
}

// A stream as it's outlined. A stronger gust's stream starts out under it and ends up over it, and
// `crossing` is the index of the point where they change places.
data Strand { path: List<Point>, crossing: Size }

fn Strand.new(stream: GustStream, scene: Scene, tilt: Degrees) -> Strand {
  stronger = scene.stream(tilt, in_knots(stream.puff) + 1.0)
  crossing = last_over(stream.whole, stronger, scene.layout.facing())
  Strand { path: stream.path, crossing: min(crossing, stream.path.size - 1) }
}

fn Strand.before_crossing(self) -> [Point] { @path[..@crossing] }
fn Strand.after_crossing(self) -> [Point] { @path[@crossing + 1..] }

// The last point at which the stream is over the other one, or its start if it never is.
fn last_over(stream: [Point], other: [Point], facing: Int) -> Size {
  // The step to the ground is left out, since it can be too short to have a direction.
  for i in reverse 1..min(stream.size, other.size) - 2 {
    if cross(stream[i], stream[i + 1], other[i]) * facing < 0 { return i }
  }

  0
}

// The strands cross one another, so a single loop round the outer two would leave a notch. So the
// band is two loops, which share a seam through the crossings, and go the same way round so that
// they don't cancel where they overlap.
//
// The near loop goes out from the nozzle on the last strand, along the seam to the first, and back
// on that. The far loop starts and ends where the seam meets the first strand, and is put in there.
fn outline(strands: [Strand]) -> List<Point> {
  (first, last) = (strands[0], strands[strands.size - 1])
  seam = through_crossings(strands).reversed()
  far_loop = first.after_crossing() + inner_ends(strands) + last.after_crossing().reversed() + seam
  last.before_crossing() + seam + far_loop + first.before_crossing().reversed()
}

// Where each strand stops, apart from the first and the last.
fn inner_ends(strands: [Strand]) -> List<Point> {
  if strands.size < 3 { [] } else { strands[1..strands.size - 1].map(it => end_of(it.path)) }
}

// A line from the first strand's crossing to the last one's. Where streams all but coincide,
// rounding scatters their crossings. So this follows each strand from the one before's crossing to
// its own, since a straight line would cut across dry air.
fn through_crossings(strands: [Strand]) -> List<Point> {
  var points = List<Point>(), from = strands[0].crossing
  for it in strands {
    (start, end) = (min(from, it.path.size - 1), it.crossing)
    points += if start <= end { it.path[start..=end] } else { it.path[end..=start].reversed() }
    from = end
  }

  points
}
