// The answers, in words and figures.
import icons { Icon }
import ../activities
import ../answers { Answer }
import ../drill
import ../nozzle
import ../on_show
import ../rules/arcs { Branch }
import ../rules/attack { seconds_to_put_out }
import ../rules/parking
import ../wording
import ./holding { HoldButton }

pub view Verdict() {
  <div
    class="verdict"
    class.refused={answers.is_unreachable}
    class.leftward={on_show.scene.layout.facing() < 0}
    role="status"
  >
    <Icon name={if answers.is_unreachable { icons.ban } else { icons.circle_check }}/>
    <strong id="verdict">{wording.verdict(answers.offered)}</strong>
    <span id="aiming">{wording.landing_point(on_show.scene.layout)}</span>
  </div>
}

pub view Readouts() {
  <div class="readouts">
    for answer in answers.arcs { <ArcReadout answer={answer}/> }
    <section id="reach">
      <h2>"Longest throw"</h2>
      if answers.longest.distance is some(distance) {
        <strong>"{distance} m"</strong>
        <p>{wording.against_still_air(distance - answers.throw_in_still_air)}</p>
      } else {
        <strong>"None"</strong>
        <p>"The wind blows all the water back behind the nozzle."</p>
      }
    </section>
    <ParkingReadout/>
    // A test shows the water that it has left, and a full tank's would be at odds with that.
    if not activities.is_testing { <WaterReadout/> }
  </div>
}

view WaterReadout() {
  live truck = on_show.scene.truck

  <section id="water">
    <h2>"Water available"</h2>
    <strong>"{answers.water_seconds} s"</strong>
    <p>"From {@truck.tank.with_commas()} L at {@truck.flow.with_commas()} L/min."</p>
    <AttackReport/>
  </section>
}

view ArcReadout(answer: Answer) {
  <section
    id="arc-{answer.branch.name}"
    class="branch-{answer.branch.name}"
    class.withheld={answer.outcome is not :offered(_)}
  >
    <h2>{answer.branch.label}</h2>
    <div class="headline">
      <strong>{wording.headline(answer.outcome)}</strong>
      if answer.outcome is :offered(arc) and not activities.is_testing {
        <div class="actions">
          <SprayButton branch={answer.branch}/>
          <HoldButton branch={answer.branch} tilt={arc.tilt}/>
        </div>
      }
    </div>
    <p>{wording.explanation(answer.outcome, on_show.scene.truck)}</p>
    if answer.band is some(band) and on_show.scene.weather.gust > 0 {
      <p>{wording.gust_spread(band)}</p>
    }
    if answer.band?.strike is some(strike) { <p class="warning">{wording.warning(strike)}</p> }
  </section>
}

view SprayButton(branch: Branch) {
  live is_open = nozzle.open_on == branch
  live verb = if @is_open { "Stop" } else { "Spray" }

  <button
    class="small spray"
    aria-label="{@verb} the {branch.name} arc"
    data-one-press=""
    on.click={if @is_open { nozzle.close() } else { nozzle.open(branch) }}
  >
    <Icon name={if @is_open { icons.square } else { icons.droplets }}/>{@verb}
  </button>
}

view AttackReport() {
  if nozzle.shown is some(shown) {
    <p id="attack" class="notable">
      {wording.attack_report(shown, on_show.scene.truck, nozzle.open_on is not none)}
    </p>
  } else {
    <p>"The practice fire goes out after {seconds_to_put_out} s of direct hits."</p>
  }
}

view ParkingReadout() {
  layout = on_show.scene.layout

  <section id="parking">
    <h2>"Parking, from the landing point"</h2>
    for sentence in wording.parking_distances(answers.spots, layout.aim) {
      <p class="notable">{sentence}</p>
    }
    if parking.nearest_workable(answers.spots, layout.truck_at) is some(mark) {
      if mark != layout.truck_at and not activities.is_testing {
        <button class="small" on.click={drill.change(it => it.layout.truck_at = mark)}>
          "Drive {(mark - layout.truck_at).abs()} m to a workable spot"
        </button>
      }
    } else {
      <p class="notable">"It can't be reached from anywhere on this ground."</p>
    }
  </section>
}
