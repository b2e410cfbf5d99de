// The training ground, seen from the side.
import page
import ../activities
import ../answers
import ../drill
import ../examiner
import ../held
import ../nozzle
import ../on_show
import ../rules/quiz { Try }
import ./dragging { Movable }
import ./frame
import ./labels { ShotLabel, TiltLabels }
import ./markings { Legend, ParkingLanes, ReachTape }
import ./pieces { Crosshair, FirePan, FireTruck, Structure }
import ./scenery { Scenery }
import ./streams { HeldStream, ShotTrace, Stream, Water }

pub view Stage() {
  <figure>
    <Scroller><Ground/></Scroller>
    if on_show.has_answers { <Legend/> }
    if not activities.is_testing {
      <figcaption>
        "Tab to a piece, and the arrow keys move it 1 m, or 5 m with Shift. "
        "W, A, S and D move the crosshair 0.1 m up, left, down and right."
      </figcaption>
    }
  </figure>
}

// Where the picture is wider than the screen, this scrolls it to keep the stream in view.
view Scroller(children: view()) {
  live middle = (F64(dragging.truck_at_rest) + F64(drill.settled.layout.aim.x)) * 5.0
  live question = examiner.current?.at

  task center_stream {
    restart on @middle, @question

    _ = await Window.next_frame()
    (some(window), some(picture)) = (page.rect("#stage"), page.rect("#ground")) else return
    offset = (@middle - frame.left) * picture.width / frame.width - window.width / 2.0
    Window.scroll("stage", offset.to_int_clamped(), 0)
  }

  <div class="stage" id="stage">children()</div>
}

// Each layer is painted over those before it.
view Ground() {
  live tries = examiner.current?.question().tries else []

  <svg
    viewBox="{frame.left} {frame.top} {frame.width} {frame.height}"
    id="ground"
    role="group"
    aria-label="The training ground"
    on.pointermove={dragging.follow(event)}
    on.pointerup={dragging.put_down(event)}
    on.pointercancel={dragging.cancel()}
  >
    <Scenery wind={on_show.scene.weather.wind}/>
    if on_show.has_answers {
      <ParkingLanes/>
      <ReachTape/>
    }
    <ObstaclesAndFire/>
    <Streams tries={@tries}/>
    <TruckAndCrosshair/>
    <Labels tries={@tries}/>
  </svg>
}

view ObstaclesAndFire() {
  live layout = on_show.scene.layout

  for i, obstacle in @layout.obstacles key i {
    <Movable piece={:obstacle(i)} label="Obstacle {i + 1}, {obstacle.kind.label}">
      <Structure obstacle={obstacle}/>
    </Movable>
  }
  <Movable piece={:fire} label="Fire">
    <FirePan at={@layout.fire_at} size={nozzle.shown?.fire_size() else 1.0}/>
  </Movable>
}

view Streams(tries: List<Try>) {
  if on_show.has_answers {
    <g class.faded={nozzle.stream is not none}>
      for answer in answers.arcs { <Stream answer={answer}/> }
    </g>
  }
  for i, made in tries key i {
    if made is :shot(shot) { <ShotTrace shot={shot}/> }
  }
  if nozzle.stream is some(path) { <Water path={path}/> }
  if held.shot is some(shot) { <HeldStream path={shot.trace}/> }
}

view TruckAndCrosshair() {
  live layout = on_show.scene.layout
  live is_crowded = on_show.has_answers and not @layout.has_room_for_truck()

  <Movable piece={:truck} label="Truck">
    <FireTruck scene={on_show.scene} tilt={nozzle.tilt} is_crowded={@is_crowded}/>
  </Movable>
  <Movable piece={:aim} label="Landing point">
    <Crosshair aim={@layout.aim} is_unreachable={answers.is_unreachable}/>
  </Movable>
}

view Labels(tries: List<Try>) {
  for i, made in tries key i {
    if made is :shot(shot) { <ShotLabel shot={shot} number={i + 1}/> }
  }
  if on_show.has_answers { <TiltLabels/> }
}
