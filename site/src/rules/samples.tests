import random
import ./aiming { solve }
import ./arcs { Branch }
import ./flight { Model }
import ./geometry { Point }
import ./lessons { Lesson, first_scene }
import ./obstacles { Kind, Mark, Obstacle }
import ./placing { put, snapped }
import ./scene { Aim, Gust, Layout, Scene, Truck, Weather, Wind }
import ./units { Degrees, Meters }

// A truck that aims at a fire at the 60 m mark.
pub fn sample(
  truck_at: Mark,
  wind: Wind = 0,
  gust: Gust = 0,
  obstacles: List<Obstacle> = [],
) -> Scene {
  Scene {
    truck: Truck {},
    model: Model { speed: 34.0, drag: 0.013 },
    weather: Weather { wind, gust },
    layout: Layout { truck_at, fire_at: 60, aim: Aim { x: 60 }, obstacles },
  }
}

pub fn lesson(chosen: Lesson) -> Scene {
  var scene = first_scene()
  chosen.set_up(edit scene)
  scene
}

// In a generated Scene the target is seldom in reach, with an obstacle near the stream. In these it
// mostly is. Half have the first truck and model, and the rest range over all that's allowed.
pub fn busy_scene(seed: Int) -> Scene {
  var rng = random.new(seed)
  var scene = sample(rng.between(0, 120), wind: rng.between(-40, 40), gust: rng.between(0, 15))
  if rng.chance(0.5) {
    scene.model = Model { speed: 15.0 + 45.0 * rng.float(), drag: 0.002 * 24.99.pow(rng.float()) }
    scene.truck = Truck {
      nozzle_height: Meters.units(rng.between(30, 150)),
      lowest_tilt: Degrees.units(rng.between(-450, 0)),
      highest_tilt: Degrees.units(rng.between(300, 850)),
    }
  }

  (truck_at, ahead) = (scene.layout.truck_at, rng.between(0, 600))
  scene.layout.aim = Aim {
    x: Meters.units(truck_at * 10 + if truck_at < 60 { ahead } else { -ahead }),
    y: Meters.units(rng.between(0, rng.choice([0, 0, 50, 150, 300]) else 0)),
  }

  aim_at = scene.layout.aim.x.units / 10
  scene.layout.fire_at = aim_at
  for _ in 0..rng.between(0, 3) {
    at = rng.between(min(truck_at + 4, aim_at - 12), max(truck_at - 4, aim_at + 12)).clamp(0, 120)
    scene.layout.obstacles.push(Obstacle { kind: Kind.all[rng.below(Kind.all.size)], at })
  }

  scene
}

// A landing point that's level with the top of an obstacle, or nearly, and over it or close by.
// From some mark or other, a stream to it clips a corner or skims the roof.
pub fn brink_scene(seed: u32) -> Scene {
  var rng = random.new(Int(seed))
  var scene = busy_scene(Int(seed))
  obstacle = Obstacle { kind: Kind.all[rng.below(Kind.all.size)], at: 60 }
  (scene.layout.obstacles, scene.layout.fire_at) = ([obstacle], 60)
  scene.layout.aim = Aim {
    x: Meters.units(rng.between(obstacle.left() / 10 - 10, obstacle.right() / 10 + 10)),
    y: Meters.units(obstacle.kind.height / 10 + rng.between(-1, 1)),
  }

  scene
}

// The first of the seed's scenes to offer the arc, with its tilt. Each has one more obstacle within
// 12 m of the landing point, where gusts matter most.
pub fn crowded_shot(seed: u32, branch: Branch) -> (Scene, Degrees) {
  for attempt in 0..1000 {
    number = Int(seed) * 1000 + attempt
    var scene = busy_scene(number)
    at = (scene.layout.aim.x.units / 10 + (Int(seed) + attempt) % 25 - 12).clamp(0, 120)
    scene.layout.obstacles.push(Obstacle {
      kind: Kind.all[(Int(seed) / 25 + attempt) % Kind.all.size],
      at,
    })

    if solve(scene, branch).arc() is some(arc) { return (scene, arc.tilt) }
  }

  panic("a thousand busy scenes should offer the arc")
}

// The same for a landing point that's been dragged onto an obstacle's skin, with two more nearby.
pub fn skin_shot(seed: u32, branch: Branch) -> (Scene, Degrees) {
  var rng = random.new(Int(seed))
  for attempt in 0..1000 {
    var scene = busy_scene(Int(seed) * 1000 + attempt)
    scene.layout.obstacles = [0, rng.between(-8, 8), rng.between(-20, 20)].map(off => Obstacle {
      kind: Kind.all[rng.below(Kind.all.size)],
      at: (scene.layout.fire_at + off).clamp(0, 120),
    })

    first = scene.layout.obstacles[0]
    x = rng.between(first.left(), first.right())
    place = snapped(scene.layout, Point { x, y: rng.between(100, first.kind.height) })
    put(edit scene.layout, :aim, place)
    if solve(scene, branch).arc() is some(arc) { return (scene, arc.tilt) }
  }

  panic("a thousand busy scenes should offer the arc")
}
