// The picture's own units, which are tenths of a meter. The ground is at 0, and the sky is
// negative.
import ../rules/geometry { Point }

// There's room for the truck beyond each end of the marks, and for the parking lanes below them.
pub const left = -110.0
pub const width = 1420.0
pub const top = -390.0
pub const height = 502.0

pub fn units(centimeters: Int) -> F64 { F64(centimeters) / 10.0 }
pub fn at_mark(meters: Int) -> F64 { F64(meters) * 10.0 }

pub fn points(path: [Point]) -> Text {
  path.map(point => "{units(point.x)},{units(-point.y)}").join(" ")
}

// The distance on the ground that so many pixels cover. A pointer can go far outside the picture,
// but nothing is more than 200 m from anything else.
pub fn centimeters(pixels: F64, picture_pixels: F64) -> Int {
  (pixels * width * 10.0 / picture_pixels).round().to_int_clamped(-20_000, 20_000)
}
