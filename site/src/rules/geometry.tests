type Near = Int where -12 <= it <= 12

const wall = Shape.block(Block { left: 100, right: 110, top: 300 })
const hull = Shape.disc(Disc { center: Point { x: 0, y: 500 }, radius: 200 })

fn at(x: Int, y: Int) -> Point { Point { x, y } }

test "a line can't jump a thin wall" {
  expect not wall.is_missed_by(at(0, 200), at(200, 200))
  expect not wall.is_missed_by(at(200, 200), at(0, 200))
}

test "to touch an edge is to hit it" {
  expect not wall.is_missed_by(at(0, 200), at(200, 400))
  expect wall.is_missed_by(at(0, 201), at(200, 401))
  expect not hull.is_missed_by(at(-300, 700), at(300, 700))
  expect hull.is_missed_by(at(-300, 701), at(300, 701))
}

// The proof covers the lines that are said to miss, and this covers the others.
test "a line that's said to hit has a point at the shape" (x1: Near, y1: Near, x2: Near, y2: Near) {
  samples = List.filled_by(1001, i => {
    share = F64(i) / 1000.0
    (F64(x1) + F64(x2 - x1) * share, F64(y1) + F64(y2 - y1) * share)
  })

  if not Shape.block(Block { left: 2, right: 4, top: 3 }).is_missed_by(at(x1, y1), at(x2, y2)) {
    expect samples.any(((x, y)) => 1.98 <= x <= 4.02 and y <= 3.02)
  }

  if not Shape.disc(Disc { center: at(3, 4), radius: 3 }).is_missed_by(at(x1, y1), at(x2, y2)) {
    expect samples.any(((x, y)) => (x - 3.0).hypot(y - 4.0) <= 3.02)
  }
}
