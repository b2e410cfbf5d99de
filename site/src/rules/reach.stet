// How far the stream can go over open ground.
import ./flight { Jet }
import ./scene { Truck }
import ./units { Degrees, Meters }

// A throw is measured forward from the nozzle.
pub type Ahead = Meters where it >= 0

// There's no distance if the wind blows all the water back behind the nozzle.
pub data Reach { tilt: Degrees, distance: Ahead? }

// Tries each degree up from the lowest tilt, and the highest tilt itself.
pub fn longest(jet: Jet, truck: Truck) -> Reach {
  claim truck.lowest_tilt <= result.tilt <= truck.highest_tilt

  var best: Degrees = truck.highest_tilt, farthest = jet.throw(truck.highest_tilt)
  for tenths in truck.lowest_tilt.units..truck.highest_tilt.units by 10 {
    tilt = Degrees.units(tenths)
    distance = jet.throw(tilt)
    if distance > farthest { (best, farthest) = (tilt, distance) }
  }

  Reach { tilt: best, distance: Ahead.of(units.nearest_tenth(farthest)) }
}
