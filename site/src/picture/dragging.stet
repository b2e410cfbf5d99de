// Picking up the pieces, by pointer or by keyboard.
import page
import ../activities
import ../drill
import ../examiner
import ../on_show
import ../rules/geometry { Point }
import ../rules/placing { Piece, nearest_mark, position, put, snapped }
import ./frame

// A press that moves less than this many pixels is a click, and moves nothing.
const slack = 3.0

// In centimeters. Only the landing point can stand between two marks.
const fine_step = 10

// `start` is where the piece was. The pointer picked it up at (x, y), in the picture's pixels.
data Grab { piece: Piece, start: Point, pointer: Int, x: F64, y: F64, has_moved: Bool = false }

var last_grab: Grab? = none

live grab = if activities.is_dragging { @last_grab } else { none }

// The truck's mark, leaving out a drag that's under way.
pub live truck_at_rest = if @grab is some(grabbed) and grabbed.piece == :truck {
  nearest_mark(grabbed.start)
} else {
  on_show.scene.layout.truck_at
}

// In a test, only the truck moves, and only to be parked. That's the question's truck, and not the
// drill's.
fn can_move(piece: Piece) -> Bool {
  not activities.is_testing or (piece == :truck and examiner.is_parking)
}

fn pick_up(piece: Piece, event: PointerEvent) {
  if event.button != 0 or activities.is_dragging or not can_move(piece) { return }
  ground = page.rect("#ground") else return
  @last_grab = Grab {
    piece,
    start: position(on_show.scene.layout, piece),
    pointer: event.id,
    x: event.client_x - ground.x,
    y: event.client_y - ground.y,
  }

  activities.begin(:drag)
}

// The event has to come from the whole picture, whose width gives the scale.
pub fn follow(event: PointerEvent) {
  grabbed = @grab else return
  (across, up) = (event.x - grabbed.x, grabbed.y - event.y)
  if event.id != grabbed.pointer or (not grabbed.has_moved and across.hypot(up) < slack) { return }
  @last_grab = Grab { ..grabbed, has_moved: true }

  point = Point {
    x: grabbed.start.x + frame.centimeters(across, event.width),
    y: grabbed.start.y + frame.centimeters(up, event.width),
  }

  if activities.is_testing { return examiner.move_truck(nearest_mark(point)) }
  drill.preview(it => {
    place = if grabbed.piece == :aim { snapped(it.layout, point) } else { point }
    put(edit it.layout, grabbed.piece, place)
  })
}

pub fn put_down(event: PointerEvent) {
  if @grab?.pointer != event.id { return }
  activities.report(:piece_put_down)
  drill.settle()
}

pub fn cancel() {
  if not activities.is_dragging { return }
  if activities.is_testing { examiner.move_truck(@truck_at_rest) } else { drill.abandon() }
  activities.report(:piece_put_down)
}

fn nudge(piece: Piece, event: KeyEvent) {
  if event.alt or event.ctrl or event.meta or activities.is_dragging or not can_move(piece) {
    return
  }

  step = if event.shift { 500 } else { 100 }
  (across, up) = match event.key {
    "ArrowLeft" => (-step, 0)
    "ArrowRight" => (step, 0)
    "ArrowUp" => (0, step)
    "ArrowDown" => (0, -step)
    "a" | "A" if piece == :aim => (-fine_step, 0)
    "d" | "D" if piece == :aim => (fine_step, 0)
    "w" | "W" if piece == :aim => (0, fine_step)
    "s" | "S" if piece == :aim => (0, -fine_step)
    else => return
  }

  event.prevent_default()
  from = position(on_show.scene.layout, piece)
  point = Point { x: from.x + across, y: from.y + up }
  if activities.is_testing { return examiner.move_truck(nearest_mark(point)) }
  drill.change(it => put(edit it.layout, piece, point))
}

// A browser may ignore `touch-action` inside an SVG, so this prevents the touch from scrolling.
pub view Movable(piece: Piece, label: Str, children: view()) {
  live is_movable = can_move(piece)

  <g
    class.movable={@is_movable}
    class.dragged={@grab?.piece == piece}
    tabindex={if @is_movable { some(0) } else { none }}
    autofocus={@is_movable and examiner.is_parking}
    role="slider"
    aria-label={label}
    aria-disabled={not @is_movable}
    aria-valuemin="0"
    aria-valuemax="120"
    aria-valuenow={F64(position(on_show.scene.layout, piece).x) / 100.0}
    on.pointerdown={pick_up(piece, event)}
    on.pointermove={}
    on.touchstart={if @is_movable { event.prevent_default() }}
    on.keydown={nudge(piece, event)}
  >
    children()
  </g>
}
