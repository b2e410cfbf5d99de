// What's painted on the apron: where to park, and how far the stream can go.
import ../answers { Lane }
import ../on_show
import ../rules/parking { Stretch, stretches, workable }
import ./frame { at_mark }

pub view ParkingLanes() {
  <g class="lanes" aria-hidden="true">
    for stretch in stretches(answers.spots, workable) {
      <Strip class="workable" stretch={stretch} y="0" height="54"/>
    }
    for lane in answers.lanes { <ParkingLane lane={lane}/> }
    <path class="truck-line" d="M{at_mark(on_show.scene.layout.truck_at)} 0v26m0 24v58"/>
  </g>
}

view ParkingLane(lane: Lane) {
  <g class="branch-{lane.branch.name}" transform="translate(0 {60 + Int(lane.branch) * 24})">
    <text class="lane-name" x="-18" y="14">{lane.branch.label}</text>
    <Strip class="track" stretch={Stretch { first: 0, last: lane.ratings.size - 1 }} height="18"/>
    for stretch in stretches(lane.ratings, [:warned]) {
      <Strip class="warned" stretch={stretch} height="18"/>
    }
    for stretch in stretches(lane.ratings, [:clear]) {
      <Strip class="clear" stretch={stretch} height="18"/>
    }
  </g>
}

// Each mark is shaded for half a meter to either side.
view Strip(stretch: Stretch, ...rect) {
  <rect x={at_mark(stretch.first) - 5.0} width={at_mark(stretch.last - stretch.first + 1)} .../>
}

// A tape from the nozzle to the longest throw, with what the wind has taken or added.
pub view ReachTape() {
  scene = on_show.scene
  (start, scale) = (at_mark(scene.layout.truck_at), at_mark(scene.layout.facing()))
  end = answers.longest.distance.map(it => start + F64(it) * scale)
  still_end = start + F64(answers.throw_in_still_air) * scale

  <g class="reach" aria-hidden="true">
    if answers.arcs.all(answer => answer.outcome is :out_of_range) {
      <polyline
        class="best-try"
        points={frame.points(scene.stream_until_stopped(answers.longest.tilt))}
      />
    }
    <path class="still" d="M{end else start} 20H{still_end}m0-6v12"/>
    if end is some(x) { <path class="tape" d="M{start} 20H{x}m0-6v12"/> }
  </g>
}

pub view Legend() {
  <ul class="legend">
    <li><i class="key-workable"></i>"Park the nozzle here"</li>
    <li><i class="key-warned"></i>"Reaches, but can hit an obstacle"</li>
    <li><i class="key-tape"></i>"Longest throw"</li>
    <li><i class="key-still"></i>"In still air"</li>
  </ul>
}
