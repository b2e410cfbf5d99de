// One try at the fire with a full tank, while gusts push the stream about.
import ./water { Liters, LitersPerMinute }

// This is a rule of the game, and says nothing about real fires.
pub const seconds_to_put_out = 8

// Water is counted in what a liter a minute gives in a millisecond, so that none is rounded away.
const drops_in_a_liter = 60_000

pub type Attack {
  pub readonly elapsed_ms: Size = 0,
  pub readonly soaked_ms: Size = 0,
  drops_used: Size = 0,
}

pub fn Attack.new() -> Attack { Attack {} }

pub fn Attack.spray(edit self, ms: Size, tank: Liters, flow: LitersPerMinute, is_on_target: Bool) {
  claim @drops_used <= max(tank * drops_in_a_liter, old @drops_used)
  claim @drops_used - old @drops_used == (@elapsed_ms - old @elapsed_ms) * flow

  // The water runs for the whole time, unless the tank is too low for another millisecond.
  claim old @elapsed_ms <= @elapsed_ms <= old @elapsed_ms + ms
  claim @elapsed_ms == old @elapsed_ms + ms or @drops_used + flow > tank * 60_000
  claim @soaked_ms - old @soaked_ms == if is_on_target { @elapsed_ms - old @elapsed_ms } else { 0 }

  time = min(ms, @ms_left(tank, flow))
  @elapsed_ms += time
  @drops_used += time * flow
  if is_on_target { @soaked_ms += time }
}

pub fn Attack.ms_left(self, tank: Liters, flow: LitersPerMinute) -> Size {
  max(tank * drops_in_a_liter - @drops_used, 0) / flow
}

pub fn Attack.seconds_left(self, tank: Liters, flow: LitersPerMinute) -> Int {
  spec drops_left = max(tank * 60_000 - @drops_used, 0)
  claim result * 1000 * flow <= drops_left < (result + 1) * 1000 * flow

  @ms_left(tank, flow) / 1000
}

pub fn Attack.liters_used(self) -> Int { @drops_used.ceil_div(drops_in_a_liter) }

pub fn Attack.is_fire_out(self) -> Bool { @soaked_ms >= seconds_to_put_out * 1000 }

// From 1 for an untouched fire to 0 for one that's out.
pub fn Attack.fire_size(self) -> F64 {
  max(1.0 - F64(@soaked_ms) / F64(seconds_to_put_out * 1000), 0.0)
}

// The share of the strongest gust that's blowing now. Every attack meets the same gusts, so that
// two arcs can be compared fairly.
pub fn Attack.gust_share(self) -> F64 {
  seconds = F64(@elapsed_ms) / 1000.0
  0.7 * (seconds * 0.9).sin() + 0.3 * (seconds * 2.3).sin()
}
