// The arcs and their gust bands.
import ../answers { Answer }
import ../rules/aiming { Arc, Branch }
import ../rules/geometry { Point }
import ../rules/paths { end_of }
import ../rules/shots { Shot }
import ./frame

pub view Stream(answer: Answer) {
  <g class="stream branch-{answer.branch.name}">
    if answer.band is some(band) {
      <g class="bands">
        for i, outline in band.outlines key i {
          <polygon class="band" points={frame.points(outline)}/>
        }
      </g>
    }
    match answer.outcome {
      :offered(arc) => <Offered arc={arc} branch={answer.branch}/>
      :blocked(_, path) => <Blocked path={path}/>
      else => {}
    }
  </g>
}

view Offered(arc: Arc, branch: Branch) {
  <polyline class="arc" points={frame.points(arc.path)}/>
  <polyline class="ripples" points={frame.points(arc.path)}/>

  // Halfway through its flight, a stream is near its top and well away from the truck.
  middle = arc.path[arc.path.size / 2]

  // A tall low arc is close to the high one, so its label goes underneath.
  shift = if branch == :low and middle.y > 1000 { 26.0 } else { -24.0 }
  y = max(frame.units(-middle.y) + shift, frame.top + 18.0)

  <g class="tilt" transform="translate({frame.units(middle.x)} {y})">
    <rect x="-31" y="-12" width="62" height="24" rx="12"/>
    <text y="5">"{arc.tilt}°"</text>
  </g>
}

// A blocked arc isn't offered, but its trace shows why.
view Blocked(path: List<Point>) {
  end = end_of(path)

  <polyline class="trace" points={frame.points(path)}/>
  <path
    class="impact"
    d="M{frame.units(end.x) - 6.0} {frame.units(-end.y) - 6.0}l12 12m0-12l-12 12"
  />
}

// A trainee's shot, with the number of its try a little before where it stopped.
pub view ShotTrace(shot: Shot, number: Int) {
  place = shot.trace[shot.trace.size * 3 / 4]

  <g class="shot" aria-hidden="true">
    <polyline points={frame.points(shot.trace)}/>
    <g transform="translate({frame.units(place.x)} {max(frame.units(-place.y), frame.top + 14.0)})">
      <circle r="10"/>
      <text y="4.5">"{number}"</text>
    </g>
  </g>
}

// The stream at a held tilt, with a dot where it stops.
pub view HeldStream(path: List<Point>) {
  end = end_of(path)

  <g class="held-stream" aria-hidden="true">
    <polyline points={frame.points(path)}/>
    <circle cx={frame.units(end.x)} cy={frame.units(-end.y)} r="5.5"/>
  </g>
}

// The water itself, while the nozzle is open.
pub view Water(path: List<Point>) {
  end = end_of(path)

  <g class="stream water">
    <polyline class="mist" points={frame.points(path[path.size / 3..])}/>
    <polyline class="mist wider" points={frame.points(path[path.size * 2 / 3..])}/>
    <polyline class="jet" points={frame.points(path)}/>
    <polyline class="ripples" points={frame.points(path)}/>
    <g transform="translate({frame.units(end.x)} {frame.units(-end.y)})">
      for drop in 0..9 {
        <g transform="rotate({drop * 20 - 80})">
          <circle class="drop" r="3.5" style.animation-delay="{-(drop * 170 % 450)}ms"/>
        </g>
      }
    </g>
  </g>
}
