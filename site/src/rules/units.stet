// The units that people see. Decimals keep what's shown the same as what's worked with.

pub type Meters = Decimal(1)
pub type Degrees = Decimal(1)

pub const meters_per_second_in_a_knot = 1852.0 / 3600.0

pub fn nearest_tenth(meters: F64) -> Meters {
  Meters.units((meters * 10.0).round().to_int() else panic("a distance isn't a finite number"))
}
