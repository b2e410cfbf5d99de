// The training ground, seen from the side.
import ../answers
import ../drill
import ./frame
import ./markings { Legend, ParkingLanes, ReachTape }
import ./pieces { Crosshair, FirePan, FireTruck, Structure }
import ./scenery { Scenery }
import ./streams { Stream }

pub view Stage() {
  <figure><Ground/><Legend/></figure>
}

view Ground() {
  live layout = drill.current.layout
  live arc = answers.arcs.filter_map(answer => answer.outcome.arc()).first()

  <div class="stage" id="stage">
    <svg
      viewBox="{frame.left} {frame.top} {frame.width} {frame.height}"
      role="group"
      aria-label="The training ground"
    >
      <Scenery wind={drill.current.weather.wind}/>
      <ParkingLanes/>
      <ReachTape/>
      for i, obstacle in @layout.obstacles key i { <Structure obstacle={obstacle}/> }
      <FirePan at={@layout.fire_at}/>
      for answer in answers.arcs { <Stream answer={answer}/> }
      <FireTruck scene={drill.current} tilt={@arc?.tilt else 0}/>
      <Crosshair aim={@layout.aim} is_reached={@arc is not none}/>
    </svg>
  </div>
}
