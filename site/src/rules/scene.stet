// All that decides whether a stream reaches: the truck, the weather and where things are.
import json { Json }
import ./flight { Jet, Model }
import ./geometry { Point, squared_distance }
import ./obstacles { Mark, Obstacle, first_hit, gets_to }
import ./paths { end_of, up_to }
import ./units { Degrees, Meters }
import ./water { Liters, LitersPerMinute }

// These are in centimeters. The nozzle is over the truck's front bumper.
pub const truck_length = 1000
pub const pan_radius = 200
const target_gap = 50

pub type NozzleHeight = Meters where 3 <= it <= 15, "Enter from 3 to 15 meters."
pub type LowestTilt = Degrees where -45 <= it <= 0, "Enter from -45 to 0 degrees."
pub type HighestTilt = Degrees where 0 <= it <= 85, "Enter from 0 to 85 degrees."

pub data Truck is Json {
  nozzle_height: NozzleHeight = 4.0,
  lowest_tilt: LowestTilt = -15,
  highest_tilt: HighestTilt = 70,
  tank: Liters = 6000,
  flow: LitersPerMinute = 2800,
}

pub fn Truck.can_tilt_to(self, tilt: Degrees) -> Bool { @lowest_tilt <= tilt <= @highest_tilt }

pub type Wind = Int where -40 <= it <= 40, "Enter whole knots, from -40 to 40."
pub type Gust = Int where 0 <= it <= 15

// In knots. A positive wind blows to the right, and gusts vary it by `gust` either way.
pub data Weather is Json { wind: Wind, gust: Gust }

pub type Along = Meters where 0 <= it <= 120
pub type Altitude = Meters where 0 <= it <= 30

// Where the water should land.
pub data Aim is Json { x: Along, y: Altitude = 0 }

pub fn Aim.point(self) -> Point { Point { x: @x.units * 10, y: @y.units * 10 } }

pub data Layout is Json { truck_at: Mark, fire_at: Mark, aim: Aim, obstacles: List<Obstacle> }

pub data Scene is Json { truck: Truck, model: Model, weather: Weather, layout: Layout }

// The truck always faces the landing point. This is 1 if that's to the right, and otherwise -1.
pub fn Layout.facing(self) -> Int {
  if @aim.point().x >= @truck_at * 100 { 1 } else { -1 }
}

// The landing point as the nozzle sees it, where x is the distance in front.
pub fn Layout.aim_ahead(self) -> Point {
  Point { x: (@aim.point().x - @truck_at * 100).abs(), y: @aim.point().y }
}

pub fn Layout.is_in_pan(self, point: Point) -> Bool {
  point.y == 0 and (point.x - @fire_at * 100).abs() <= pan_radius
}

// Whether the water is meant for this obstacle, which it is if a raised landing point is that near.
pub fn Layout.is_target(self, obstacle: Obstacle) -> Bool {
  @aim.y > 0 and obstacle.shapes().any(shape => shape.is_within(target_gap, @aim.point()))
}

// Whether the truck stands clear of the fire and of every obstacle.
pub fn Layout.has_room_for_truck(self) -> Bool {
  // The truck takes up the ten meters behind its nozzle, on the side away from the landing point.
  spec start = if @aim.x >= Meters(@truck_at) { @truck_at * 100 - 1000 } else { @truck_at * 100 }
  claim result == every x in start..start + 1000 { is_open_at(self, x) }

  front = @truck_at * 100
  back = front - @facing() * truck_length
  (left, right) = (min(front, back), max(front, back))
  is_off_fire = right <= @fire_at * 100 - pan_radius or left >= @fire_at * 100 + pan_radius

  // Where the truck overlaps something, these name a centimeter that both stand on.
  prove is_off_fire or not is_open_at(self, max(left, @fire_at * 100 - pan_radius))
  prove every obstacle in @obstacles {
    right <= obstacle.left()
      or left >= obstacle.right()
      or not is_open_at(self, max(left, obstacle.left()))
  }

  is_off_fire and @obstacles.all(obstacle => right <= obstacle.left() or left >= obstacle.right())
}

// Whether nothing stands on the centimeter of ground to the right of x.
spec fn is_open_at(layout: Layout, x: Int) -> Bool {
  not layout.fire_at * 100 - 200 <= x < layout.fire_at * 100 + 200
    and every obstacle in layout.obstacles { not obstacle.left() <= x < obstacle.right() }
}

pub fn Scene.tailwind(self) -> Wind { @weather.wind * @layout.facing() }

// The jet while a gust adds so many knots from behind the truck.
pub fn Scene.jet(self, gust: F64 = 0.0) -> Jet { @jet_in(@tailwind(), gust) }

pub fn Scene.jet_in(self, tailwind: Wind, gust: F64 = 0.0) -> Jet {
  Jet { model: @model, height: @truck.nozzle_height, tailwind: F64(tailwind) + gust }
}

// The water's whole path across the training ground, as if nothing were in its way.
pub fn Scene.stream(self, tilt: Degrees, gust: F64 = 0.0) -> List<Point> {
  (nozzle, facing) = (@layout.truck_at * 100, @layout.facing())
  @jet(gust).path(tilt).map(point => Point { x: nozzle + point.x * facing, y: point.y })
}

pub fn Scene.stream_until_stopped(self, tilt: Degrees, gust: F64 = 0.0) -> List<Point> {
  @layout.until_stopped(@stream(tilt, gust))
}

// The stream as far as where its water stops, on the ground or on the first obstacle. Every spray,
// shot and band that ends on an obstacle ends by this rule.
pub fn Layout.until_stopped(self, stream: [Point]) -> List<Point> {
  hit = first_hit(stream, @obstacles) else return stream

  // A hit's place is 2 cm from the surface, which can be meters early if the stream skims a roof.
  // So water that gets to the landing point is followed at least that far.
  (approach, from) = (up_to(stream, @aim.point()), stream[hit.step - 1])
  is_early = hit.step == approach.size - 1
    and squared_distance(from, hit.place) < squared_distance(from, end_of(approach))
  if is_early and gets_to(stream, @aim.point(), @obstacles) { return approach }
  hit.cut(stream)
}
