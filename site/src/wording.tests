import ./rules/parking { Rating }
import ./rules/scene { Aim, Truck }

test "parking distances are measured from the landing point, nearest first" {
  spots: List<Rating> = [:clear, :unworkable, :clear, :warned, :clear, :clear, :unworkable, :warned]
  expect parking_distances(spots, Aim { x: 3.2 })
    == ["0.2–1.2, 3.2 m to its left.", "0.8–1.8, 3.8 m to its right."]
  expect parking_distances(spots, Aim { x: 7 }) == ["0, 2–5, 7 m to its left."]
}

test "a held tilt is past a limit only once it's beyond it" {
  expect beyond_limit(70, Truck {}) is none and beyond_limit(-15, Truck {}) is none
  expect beyond_limit(70.1, Truck {}) == "That tilt is past the nozzle's limit of 70.0°."
  expect beyond_limit(-15.1, Truck {}) == "That tilt is past the nozzle's limit of -15.0°."
}

test "a wind is named in knots, and has its speed unless it's still" {
  expect [-10, 0, 6].map(wind)
    == ["10 kt headwind (5.1 m/s)", "Still air", "6 kt tailwind (3.1 m/s)"]
}
