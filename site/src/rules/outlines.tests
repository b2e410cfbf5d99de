import ./aiming { solve }
import ./arcs { Branch }
import ./gusts { band }
import ./lessons { Lesson }
import ./paths { covers, squared_miss, up_to }
import ./samples { crowded_shot, sample, skin_shot }
import ./scene { Aim }

test "a raised point's band goes to wherever a whole knot's spray stops" (
  seed: u32,
  branch: Branch,
) {
  (scene, tilt) = skin_shot(seed, branch)
  if scene.layout.aim.y == 0 { return }
  drawn = band(scene, tilt).outlines
  for knots in -scene.weather.gust..=scene.weather.gust {
    end = end_of(scene.stream_until_stopped(tilt, F64(knots)))
    expect drawn.any(outline => outline.has(end))
  }
}

// Whether the page paints the point. It fills wherever an outline winds round, as SVG does, and
// draws the outline itself 10 cm to each side.
fn is_painted(outlines: List<List<Point>>, point: Point) -> Bool {
  outlines.any(outline => {
    var winding = 0
    for i, a in outline {
      b = outline[(i + 1) % outline.size]
      if a.y <= point.y < b.y and cross(a, b, point) > 0 { winding += 1 }
      if b.y <= point.y < a.y and cross(a, b, point) < 0 { winding -= 1 }
    }

    winding != 0 or squared_miss(outline, point) <= 10 * 10
  })
}

test "in a strong headwind, the band covers its arc right up to the peak" {
  var scene = sample(39, wind: -35, gust: 9)
  (scene.layout.fire_at, scene.layout.aim) = (100, Aim { x: 42, y: 1 })
  arc = solve(scene, :high).arc() else panic("the high arc should reach")
  spread = band(scene, arc.tilt)
  expect arc.tilt == 56.8 and spread.widest_miss?.round_to(1) == 4.2
  expect (spread.shortest.to_fixed(1), spread.longest.to_fixed(1)) == ("-13.5", "12.7")
  expect arc.path.filter(point => not is_painted(spread.outlines, point)) == []
}

test "a band covers its arc, and the stream of every whole knot" (seed: u32, branch: Branch) {
  for (scene, tilt) in [crowded_shot(seed, branch), skin_shot(seed, branch)] {
    (aim, drawn) = (scene.layout.aim.point(), band(scene, tilt).outlines)
    var points = up_to(scene.stream(tilt), aim)
    for knots in -scene.weather.gust..=scene.weather.gust {
      points += if aim.y == 0 {
        scene.stream(tilt, F64(knots))
      } else {
        scene.stream_until_stopped(tilt, F64(knots))
      }
    }

    expect points.filter(point => not is_painted(drawn, point)) == []
  }
}

// A line that cut across under a stream would paint air that no water passes through.
test "on open ground, a band's outline stays among its streams" (seed: u32, branch: Branch) {
  (crowded, tilt) = crowded_shot(seed, branch)
  var scene = copy crowded
  scene.layout.obstacles.clear()
  strongest = 4 * scene.weather.gust
  streams = List.filled_by(2 * strongest + 1, i => scene.stream(tilt, F64(i - strongest) / 4.0))
  for outline in band(scene, tilt).outlines {
    for i in 1..outline.size {
      (a, b) = (outline[i - 1], outline[i])
      middle = Point { x: (a.x + b.x) / 2, y: (a.y + b.y) / 2 }
      expect streams.any(it => squared_miss(it, middle) <= 10 * 10)
    }
  }
}

test "the band has no gap beside a fuselage, and leaves out the hull and its shadow" {
  var scene = sample(0)
  Lesson.cooling.set_up(edit scene)
  scene.weather.gust = 6
  drawn = band(scene, 63.9).outlines
  for tenths in -59..=59 {
    path = scene.stream_until_stopped(63.9, F64(tenths) / 10.0)
    expect drawn.any(outline => covers(outline, path[path.size - 3]))
  }

  for dry in [Point { x: 6600, y: 750 }, Point { x: 6850, y: 500 }, Point { x: 6900, y: 100 }] {
    expect not drawn.any(outline => covers(outline, dry))
  }
}
