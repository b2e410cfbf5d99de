// The sentences in which the page gives its answers.
import ./rules/units { meters_per_second_in_a_knot }

pub fn wind(tailwind: Int) -> Text {
  if tailwind == 0 { return "Still air" }
  speed = (F64(tailwind.abs()) * meters_per_second_in_a_knot).to_fixed(1)
  "{tailwind.abs()} kt {if tailwind < 0 { "headwind" } else { "tailwind" }} ({speed} m/s)"
}
