// The labels of the arcs and shots. They're drawn last, so that no stream or piece crosses one.
import ../answers
import ../rules/arcs { Arc, Branch }
import ../rules/geometry { Point }
import ../rules/shots { Shot }
import ./frame

// Two tilts' labels need this much room between their centers, at the size that a phone shows them.
const label_width = 84.0
const label_height = 34.0

pub view TiltLabels() {
  [low, high] = answers.arcs.map(answer => answer.outcome.arc()) else panic("there are two arcs")

  if low is some(arc) {
    <TiltLabel arc={arc} branch={:low} place={low_place(arc, high)}/>
  }
  if high is some(arc) {
    <TiltLabel arc={arc} branch={:high} place={beside(arc, -24.0)}/>
  }
}

view TiltLabel(arc: Arc, branch: Branch, place: (F64, F64)) {
  <g class="label tilt branch-{branch.name}" transform="translate({place.0} {place.1})">
    <rect x="-31" y="-12" width="62" height="24" rx="12"/>
    <text y="5">"{arc.tilt}°"</text>
  </g>
}

// Halfway through its flight, a stream is near its top and well away from the truck.
fn middle_of(arc: Arc) -> Point { arc.path[arc.path.size / 2] }

fn beside(arc: Arc, down: F64) -> (F64, F64) {
  middle = middle_of(arc)
  (frame.units(middle.x), max(frame.units(-middle.y) + down, frame.top + 18.0))
}

// A tall low arc is close to the high one, so its label goes underneath. So does any that would
// overlap the high one's.
fn low_place(low: Arc, high: Arc?) -> (F64, F64) {
  (x, y) = beside(low, if middle_of(low).y > 1000 { 26.0 } else { -24.0 })
  (high_x, high_y) = beside(high else return (x, y), -24.0)
  is_overlapping = (x - high_x).abs() < label_width and (y - high_y).abs() < label_height
  (x, if is_overlapping { max(beside(low, 26.0).1, high_y + label_height) } else { y })
}

// The number of a trainee's try, a little before where its shot stopped.
pub view ShotLabel(shot: Shot, number: Int) {
  place = shot.trace[shot.trace.size * 3 / 4]

  <g
    class="label try"
    aria-hidden="true"
    transform="translate({frame.units(place.x)} {max(frame.units(-place.y), frame.top + 14.0)})"
  >
    <circle r="10"/>
    <text y="4.5">"{number}"</text>
  </g>
}
