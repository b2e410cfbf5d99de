// The arcs and their gust bands.
import ../answers { Answer }
import ../rules/arcs { Arc }
import ../rules/geometry { Point }
import ../rules/paths { end_of }
import ../rules/shots { Shot }
import ./frame

pub view Stream(answer: Answer) {
  <g class="stream branch-{answer.branch.name}">
    if answer.band is some(band) {
      <g class="bands">
        for i, outline in band.outlines key i {
          <polygon class="band" points={frame.points(outline)}/>
        }
      </g>
    }
    match answer.outcome {
      :offered(arc) => <Offered arc={arc}/>
      :blocked(_, path) => <Blocked path={path}/>
      else => {}
    }
  </g>
}

view Offered(arc: Arc) {
  <polyline class="arc" points={frame.points(arc.path)}/>
  <polyline class="ripples" points={frame.points(arc.path)}/>
}

// A blocked arc isn't offered, but its trace shows why.
view Blocked(path: List<Point>) {
  end = end_of(path)

  <polyline class="trace" points={frame.points(path)}/>
  <path
    class="impact"
    d="M{frame.units(end.x) - 6.0} {frame.units(-end.y) - 6.0}l12 12m0-12l-12 12"
  />
}

pub view ShotTrace(shot: Shot) {
  <g class="shot" aria-hidden="true"><polyline points={frame.points(shot.trace)}/></g>
}

// The stream at a held tilt, with a dot where it stops.
pub view HeldStream(path: List<Point>) {
  end = end_of(path)

  <g class="held-stream" aria-hidden="true">
    <polyline points={frame.points(path)}/>
    <circle cx={frame.units(end.x)} cy={frame.units(-end.y)} r="5.5"/>
  </g>
}

// The water itself, while the nozzle is open.
pub view Water(path: List<Point>) {
  end = end_of(path)

  <g class="stream water">
    <polyline class="mist" points={frame.points(path[path.size / 3..])}/>
    <polyline class="mist wider" points={frame.points(path[path.size * 2 / 3..])}/>
    <polyline class="jet" points={frame.points(path)}/>
    <polyline class="ripples" points={frame.points(path)}/>
    <g transform="translate({frame.units(end.x)} {frame.units(-end.y)})">
      for drop in 0..9 {
        <g transform="rotate({drop * 20 - 80})">
          <circle class="drop" r="3.5" style.animation-delay="{-(drop * 170 % 450)}ms"/>
        </g>
      }
    </g>
  </g>
}
