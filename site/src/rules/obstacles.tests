import random
import ./fine { depth_in, place_of }
import ./geometry { Point }
import ./paths { end_of }
import ./samples { sample }
import ./units { Degrees }

const yard = [Obstacle { kind: :fuselage, at: 30 }, Obstacle { kind: :fence, at: 15 }]

fn level_path(y: Int) -> List<Point> { List.filled_by(5, i => Point { x: i * 1000, y }) }

test "the first obstacle along the path is the one that's hit, whatever their order" {
  expect first_hit(level_path(500), yard)
    is some(Hit { obstacle: Obstacle { kind: :fence, .. }, step: 2, .. })
  expect first_hit(level_path(800), yard)
    is some(Hit { obstacle: Obstacle { kind: :fuselage, .. }, step: 3, .. })
  expect first_hit(level_path(801), yard) is none
  expect first_hit(level_path(0), []) is none
}

test "water can't pass through a fuselage's stand" {
  expect first_hit(level_path(100), yard[..1])?.obstacle.kind == Kind.fuselage
}

test "a stream stops at the face of a fence" {
  hit = first_hit(level_path(500), yard) else panic("it should hit the fence")
  [_, _, end] = hit.cut(level_path(500)) else panic("it should have three points")
  expect (end.x - 1470).abs() <= 2
}

test "of two obstacles within one step, the nearer is the one that's hit" {
  (tower, fence) = (Obstacle { kind: :tower, at: 58 }, Obstacle { kind: :fence, at: 55 })
  step = [Point { x: 5450, y: 220 }, Point { x: 5560, y: 180 }]
  expect first_hit(step, each([tower, fence], [fence, tower]))?.obstacle.kind == Kind.fence
}

test "a stream stops on the obstacle that's named, however closely they stand" (seed: u32) {
  var rng = random.new(Int(seed))
  for _ in 0..20 {
    crowd = List.filled_by(3, _ => Obstacle {
      kind: Kind.all[rng.below(Kind.all.size)],
      at: rng.between(56, 64),
    })

    stream = sample(rng.between(0, 120)).stream(Degrees.units(rng.between(-150, 700)))
    hit = first_hit(stream, crowd) else continue
    if crowd.any(it => depth_in(it, place_of(stream[0])) >= 0.0) { continue }

    end = place_of(end_of(hit.cut(stream)))
    expect crowd.has(hit.obstacle) and depth_in(hit.obstacle, end).abs() <= 0.05
    expect crowd.all(it => depth_in(it, end) <= 0.05)
  }
}

test "a stream that only clips a container's corner stops at that corner" {
  step = [Point { x: 5718, y: 299 }, Point { x: 5677, y: 209 }]
  hit = first_hit(step, [Obstacle { kind: :container, at: 60 }]) else panic("it should be clipped")
  expect squared_distance(end_of(hit.cut(step)), Point { x: 5700, y: 260 }) <= 5 * 5
}
