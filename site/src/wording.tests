import ./rules/parking { Rating }
import ./rules/scene { Aim }

test "parking distances are measured from the landing point, nearest first" {
  spots: List<Rating> = [:clear, :unworkable, :clear, :gusty, :clear, :clear, :unworkable, :gusty]
  expect parking_distances(spots, Aim { x: 3.2 })
    == ["0.2–1.2, 3.2 m to its left.", "0.8–1.8, 3.8 m to its right."]
  expect parking_distances(spots, Aim { x: 7 }) == ["0, 2–5, 7 m to its left."]
}
