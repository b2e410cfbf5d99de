// Moving the pieces about the training ground.
import ./geometry { Block, Disc, Point, squared_distance }
import ./obstacles { Kind, Mark, Obstacle, ground_length }
import ./scene { Aim, Layout, pan_radius }
import ./units { Meters }

// These are in centimeters.
const highest_aim = 3000
const ground_pull = 80
const skin_gap = 20

pub type Piece = truck | fire | aim | obstacle(Size)

pub fn position(layout: Layout, piece: Piece) -> Point {
  match piece {
    :truck => Point { x: layout.truck_at * 100, y: 0 }
    :fire => Point { x: layout.fire_at * 100, y: 0 }
    :aim => layout.aim.point()
    :obstacle(index) => Point { x: layout.obstacles[index].at * 100, y: 0 }
  }
}

pub fn nearest_mark(point: Point) -> Mark { ((point.x + 50) / 100).clamp(0, ground_length) }

// Puts a piece as near to the point as it can go.
pub fn put(edit layout: Layout, piece: Piece, point: Point) {
  mark = nearest_mark(point)
  match piece {
    :truck => layout.truck_at = mark
    :aim => layout.aim = aim_at(point)
    :obstacle(index) => layout.obstacles[index].at = mark
    :fire => {
      // A stream that's on the fire stays on it.
      if layout.is_in_pan(layout.aim.point()) { layout.aim = Aim { x: Meters(mark) } }
      layout.fire_at = mark
    }
  }
}

fn aim_at(point: Point) -> Aim {
  Aim {
    x: Meters.units((point.x.clamp(0, ground_length * 100) + 5) / 10),
    y: Meters.units((point.y.clamp(0, highest_aim) + 5) / 10),
  }
}

// A hand isn't exact, so a dragged landing point is drawn to the ground and to the middle of the
// fire, and slides over an obstacle's skin instead of sinking in.
pub fn snapped(layout: Layout, wanted: Point) -> Point {
  var point = Point { x: wanted.x, y: if wanted.y < ground_pull { 0 } else { wanted.y } }
  if layout.is_in_pan(point) { return position(layout, :fire) }

  // A hull comes before its stand, since its underside pushes the point into that.
  for shape in layout.obstacles.flat_map(obstacle => obstacle.shapes().reversed()) {
    point = match shape {
      :block(block) => out_of_block(block, point)
      :disc(disc) => out_of_disc(disc, point)
    }
  }

  point
}

fn out_of_block(block: Block, point: Point) -> Point {
  (left, right, top) = (block.left - skin_gap, block.right + skin_gap, block.top + skin_gap)
  depth = min(top - point.y, min(point.x - left, right - point.x))
  if depth <= 0 { return point }
  if depth == top - point.y { return Point { ..point, y: top } }
  Point { ..point, x: if depth == point.x - left { left } else { right } }
}

fn out_of_disc(disc: Disc, point: Point) -> Point {
  radius = disc.radius + skin_gap
  if squared_distance(disc.center, point) >= radius * radius { return point }
  angle = F64(point.y - disc.center.y).atan2(F64(point.x - disc.center.x))
  Point {
    x: disc.center.x + (F64(radius) * angle.cos()).round().to_int_clamped(),
    y: disc.center.y + (F64(radius) * angle.sin()).round().to_int_clamped(),
  }
}

// Stands a new obstacle on open ground, as near as it can to halfway along the stream.
pub fn add_obstacle(edit layout: Layout, kind: Kind) {
  halfway = (layout.truck_at + layout.aim.x.units / 10) / 2
  choices = List.filled_by(ground_length + 1, at => Obstacle { kind, at })
  best = choices.min_by(it => (is_crowded(layout, it), (it.at - halfway).abs()))
  layout.obstacles.push(best else panic("the ground has no marks"))
}

fn is_crowded(layout: Layout, obstacle: Obstacle) -> Bool {
  not Layout { ..layout, obstacles: [obstacle] }.has_room_for_truck()
    or (obstacle.at - layout.fire_at).abs() * 100 < obstacle.kind.width / 2 + pan_radius
    or layout.obstacles.any(it => it.left() <= obstacle.right() and obstacle.left() <= it.right())
}
