// Ready-made exercises. Each sets the weather and the layout, and leaves the truck and model alone.
import ./flight { Model }
import ./obstacles { Obstacle }
import ./scene { Aim, Layout, Scene, Truck, Weather }

pub fn first_scene() -> Scene {
  Scene {
    truck: Truck {},
    model: Model { speed: 34.0, drag: 0.013 },
    weather: Weather { wind: -10, gust: 4 },
    layout: Layout {
      truck_at: 15,
      fire_at: 60,
      aim: Aim { x: 60 },
      obstacles: [Obstacle { kind: :fuselage, at: 70 }, Obstacle { kind: :container, at: 38 }],
    },
  }
}
