// Ready-made exercises. Each sets the weather and the layout, and leaves the truck and model alone.
import ./fitting { Throw }
import ./flight { Model }
import ./obstacles { Kind, Mark, Obstacle }
import ./scene { Aim, Layout, Scene, Truck, Weather }

pub table Lesson | title: Str          | weather: Weather {
  headwind       | "Into the wind"     | Weather { wind: -10, gust: 4 }
  lob            | "Over the fuselage" | Weather { wind: 0, gust: 3 }
  upwind         | "Get upwind"        | Weather { wind: -22, gust: 6 }
  cooling        | "Cool the skin"     | Weather { wind: 6, gust: 2 }
}

fn Lesson.layout(self) -> Layout {
  match self {
    :headwind => arrange(15, 60, Aim { x: 60 }, [(:fuselage, 70), (:container, 38)])
    :lob => arrange(16, 62, Aim { x: 62 }, [(:fuselage, 52)])
    :upwind => arrange(12, 58, Aim { x: 58 }, [(:small_fuselage, 48), (:fence, 24)])
    :cooling => arrange(14, 72, Aim { x: 64.1, y: 7.6 }, [(:fuselage, 66), (:tower, 36)])
  }
}

fn arrange(truck_at: Mark, fire_at: Mark, aim: Aim, places: [(Kind, Mark)]) -> Layout {
  Layout { truck_at, fire_at, aim, obstacles: places.map(((kind, at)) => Obstacle { kind, at }) }
}

pub fn Lesson.set_up(self, edit scene: Scene) {
  (scene.weather, scene.layout) = (@weather, @layout())
}

pub fn Lesson.is_set_up(self, scene: Scene) -> Bool {
  scene.weather == @weather and scene.layout == @layout()
}

pub fn first_scene() -> Scene {
  Scene {
    truck: Truck {},
    model: Model { speed: 34.0, drag: 0.013 },
    weather: Lesson.headwind.weather,
    layout: Lesson.headwind.layout(),
  }
}

// These are made up, and the first scene's model is their best fit.
pub const sample_throws: List<Throw> = [
  Throw { tilt: 10, tailwind: 0, height: 4, distance: 41.4 },
  Throw { tilt: 25, tailwind: 0, height: 4, distance: 57.9 },
  Throw { tilt: 45, tailwind: 0, height: 4, distance: 59.7 },
  Throw { tilt: 60, tailwind: 0, height: 4, distance: 49.9 },
  Throw { tilt: 30, tailwind: -12, height: 4, distance: 48.2 },
]
