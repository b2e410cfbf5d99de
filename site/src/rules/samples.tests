import ./flight { Model }
import ./obstacles { Mark, Obstacle }
import ./scene { Aim, Gust, Layout, Scene, Truck, Weather, Wind }

// A truck that aims at a fire at the 60 m mark.
pub fn sample(
  truck_at: Mark,
  wind: Wind = 0,
  gust: Gust = 0,
  obstacles: List<Obstacle> = [],
) -> Scene {
  Scene {
    truck: Truck {},
    model: Model { speed: 34.0, drag: 0.013 },
    weather: Weather { wind, gust },
    layout: Layout { truck_at, fire_at: 60, aim: Aim { x: 60 }, obstacles },
  }
}
