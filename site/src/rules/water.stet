// How long a tank of water lasts.

pub type Liters = Int where 0 <= it <= 20_000, "Enter from 0 to 20,000 liters."

pub type LitersPerMinute = Int
  where 100 <= it <= 10_000, "Enter from 100 to 10,000 liters a minute."

// The whole seconds for which a tank can feed the nozzle.
pub fn seconds_available(tank: Liters, flow: LitersPerMinute) -> Int {
  // The crew is never promised water that isn't there, and less than a second's worth is left over.
  claim result >= 0 and result * flow <= tank * 60
  claim (result + 1) * flow > tank * 60
  claim never panics

  tank * 60 / flow
}

expect seconds_available(6000, 3000) == 120
expect seconds_available(5999, 3000) == 119
expect seconds_available(0, 3000) == 0
