// The air resistance model. A parcel of water leaves the nozzle at a known speed, falls under
// gravity, and is slowed in proportion to the square of its speed through the air.
import json { Json }
import ./geometry { Point }
import ./units { Degrees, Meters, meters_per_second_in_a_knot }

const gravity = 9.81
const step_seconds = 0.05

pub const lowest_speed = 15.0
pub const highest_speed = 60.0
pub const lowest_drag = 0.002
pub const highest_drag = 0.05

pub type Speed = F64 where lowest_speed <= it <= highest_speed
pub type Drag = F64 where lowest_drag <= it <= highest_drag

// `speed` is in meters a second. `drag` is the share of its airspeed that water loses in a meter.
pub data Model is Json { speed: Speed, drag: Drag }

// All that shapes a stream but its tilt. `tailwind` is in knots, and a headwind is negative.
pub data Jet { model: Model, height: Meters, tailwind: F64 }

data Vector { x: F64, y: F64 }

fn Vector.plus(self, rate: Vector, seconds: F64) -> Vector {
  Vector { x: @x + rate.x * seconds, y: @y + rate.y * seconds }
}

// The water's path from the nozzle to the ground, where x is the distance in front of the nozzle.
pub fn Jet.path(self, tilt: Degrees) -> List<Point> {
  @fly(tilt).map(at => Point { x: to_centimeters(at.x), y: to_centimeters(at.y) })
}

// How many meters in front of the nozzle the water lands.
pub fn Jet.throw(self, tilt: Degrees) -> F64 {
  positions = @fly(tilt)
  positions[positions.size - 1].x
}

fn Jet.fly(self, tilt: Degrees) -> List<Vector> {
  angle = F64(tilt).to_radians()
  var position = Vector { x: 0.0, y: F64(@height) }
  var velocity = Vector { x: @model.speed * angle.cos(), y: @model.speed * angle.sin() }
  var positions: List<Vector> = [position]
  loop {
    before = position
    @advance(edit position, edit velocity)
    if position.y <= 0.0 {
      share = before.y / (before.y - position.y)
      positions.push(Vector { x: before.x + (position.x - before.x) * share, y: 0.0 })
      return positions
    }

    positions.push(position)
  }
}

// One step of the classic Runge-Kutta method.
fn Jet.advance(self, edit position: Vector, edit velocity: Vector) {
  first = @acceleration(velocity)
  second = @acceleration(velocity.plus(first, step_seconds / 2.0))
  third = @acceleration(velocity.plus(second, step_seconds / 2.0))
  fourth = @acceleration(velocity.plus(third, step_seconds))

  sixth = step_seconds / 6.0
  average = velocity.plus(first, sixth).plus(second, sixth).plus(third, sixth)
  position = position.plus(average, step_seconds)
  velocity = average.plus(second, sixth).plus(third, sixth).plus(fourth, sixth)
}

fn Jet.acceleration(self, velocity: Vector) -> Vector {
  through_air = velocity.x - @tailwind * meters_per_second_in_a_knot
  slowing = @model.drag * (through_air * through_air + velocity.y * velocity.y).sqrt()
  Vector { x: -slowing * through_air, y: -slowing * velocity.y - gravity }
}

fn to_centimeters(meters: F64) -> Int {
  (meters * 100.0).round().to_int() else panic("a flight left the range of numbers")
}
