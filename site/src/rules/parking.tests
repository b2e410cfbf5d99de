import ./obstacles { Obstacle }
import ./samples { sample }
import ./scene { Scene }

fn spans(ratings: [Rating]) -> List<(Int, Int)> {
  stretches(ratings, [:warned, :clear]).map(stretch => (stretch.first, stretch.last))
}

// By the fine simulation, into 10 knots the stream goes 11.9 m at the lowest tilt, 50.5 m at best
// and 23.1 m at the highest. With that wind behind it, those are 12.3 m, 73.0 m and 49.1 m.
test "the workable stretches run from the tilt limits to the longest throw on each side" {
  scene = sample(0, wind: -10)
  expect spans(survey(scene).low) == [(10, 48), (73, 120)]
  expect spans(survey(scene).high) == [(10, 36), (110, 120)]
}

test "a mark has a warning though only the gust band strikes" {
  scene = sample(0, gust: 5, obstacles: [Obstacle { kind: :fence, at: 65 }])
  rated = survey(scene)
  expect rated.low[10] == :clear and rated.high[10] == :warned and rated.either[10] == :clear
}

test "the nearest workable mark may be on either side, or missing" {
  ratings: List<Rating> = [:clear, :unworkable, :unworkable, :unworkable, :warned]
  expect nearest_workable(ratings, 1) == 0 and nearest_workable(ratings, 3) == 4
  expect nearest_workable([:unworkable], 0) is none
}

test "any scene can be surveyed without a panic" (scene: Scene) {
  expect survey(scene).either.size == 121
}
