// Fits the model's two numbers to throws that were measured on level ground.
import json { Json }
import ./flight { Jet, Model, highest_drag, highest_speed, lowest_drag, lowest_speed }
import ./scene { NozzleHeight, Wind }
import ./units { Degrees, Meters }

pub type ThrowTilt = Degrees where -45 <= it <= 85, "Enter from -45 to 85 degrees."
pub type Distance = Meters where 0 < it <= 300, "Enter from 0.1 to 300 meters."

pub data Throw is Json { tilt: ThrowTilt, tailwind: Wind, height: NozzleHeight, distance: Distance }

pub fn Throw.jet(self, model: Model) -> Jet {
  Jet { model, height: @height, tailwind: F64(@tailwind) }
}

pub fn Throw.predicted(self, model: Model) -> F64 { @jet(model).throw(@tilt) }

// The root mean square of the model's errors, in meters.
pub fn typical_error(model: Model, throws: [Throw]) -> F64 {
  require not throws.is_empty()

  var total = 0.0
  for throw in throws {
    total += (throw.predicted(model) - F64(throw.distance)).powi(2)
  }

  (total / F64(throws.size)).sqrt()
}

fn Throw.repeats(self, other: Throw) -> Bool {
  @tilt == other.tilt and @tailwind == other.tailwind and @height == other.height
}

// The model with the least error, rounded to the places that the page shows.
pub fn best_fit(throws: [Throw]) -> Model? {
  // One kind of throw can't tell a fast, draggy stream from a slow, clean one.
  claim (result is none) == every throw in throws { throw.repeats(throws[0]) }

  if throws.all(throw => throw.repeats(throws[0])) { return none }
  drag = minimize(lowest_drag, highest_drag, it => typical_error(fit_speed(it, throws), throws))
  model = fit_speed(drag.round_to(4), throws)
  Model { ..model, speed: model.speed.round_to(1) }
}

fn fit_speed(drag: F64, throws: [Throw]) -> Model {
  speed =
    minimize(lowest_speed, highest_speed, it => typical_error(Model { speed: it, drag }, throws))
  Model { speed, drag }
}

// Tries evenly spaced values, and closes in on the best one again and again.
fn minimize(low: F64, high: F64, cost: fn(F64) -> F64) -> F64 {
  var best = (low + high) / 2.0, spacing = (high - low) / 4.0
  var least = cost(best)
  for _ in 0..9 {
    center = best
    for offset in [-2.0, -1.0, 1.0, 2.0] {
      candidate = (center + offset * spacing).clamp(low, high)
      found = cost(candidate)
      if found < least { (best, least) = (candidate, found) }
    }

    spacing /= 3.0
  }

  best
}

// A fit that ends at the edge of the model's range suggests that a throw was entered wrongly.
pub fn is_strained(model: Model) -> Bool {
  not (lowest_speed < model.speed < highest_speed and lowest_drag < model.drag < highest_drag)
}
