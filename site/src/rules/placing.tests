import ./geometry { Point }
import ./obstacles { Kind, Obstacle }
import ./samples { sample }
import ./scene { Aim }

test "a landing point that's dragged into an obstacle ends up outside it" (kind: Kind) {
  obstacle = Obstacle { kind, at: 30 }
  var layout = sample(0, obstacles: [obstacle]).layout
  for x in 2600..3400 by 25 {
    for y in 0..1500 by 25 {
      put(edit layout, :aim, snapped(layout, Point { x, y }))
      expect obstacle.is_missed_by(layout.aim.point(), layout.aim.point())
    }
  }
}

test "no piece can leave the ground" (point: Point) {
  var layout = sample(0, obstacles: [Obstacle { kind: :fence, at: 30 }]).layout
  piece = each(Piece.truck, Piece.fire, Piece.aim, Piece.obstacle(0))
  put(edit layout, piece, point)
  expect 0 <= position(layout, piece).x <= 12_000 and 0 <= position(layout, piece).y <= 3000
}

test "the fire takes the landing point along only if that's on it" {
  var layout = sample(0).layout
  put(edit layout, :fire, Point { x: 4049, y: 0 })
  expect layout.fire_at == 40 and layout.aim == Aim { x: 40 }
  layout.aim.y = 5
  put(edit layout, :fire, Point { x: 5050, y: 0 })
  expect layout.fire_at == 51 and layout.aim == Aim { x: 40, y: 5 }
}
