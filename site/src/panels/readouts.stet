// The answers, in words and figures.
import icons { Icon }
import ../answers { Answer }
import ../drill
import ../rules/parking
import ../wording

pub view Verdict() {
  <div class="verdict" class.refused={answers.offered.is_empty()} role="status">
    <Icon name={if answers.offered.is_empty() { icons.ban } else { icons.circle_check }}/>
    <strong id="verdict">{wording.verdict(answers.offered)}</strong>
    <span id="aiming">{wording.landing_point(drill.current.layout)}</span>
  </div>
}

pub view Readouts() {
  live truck = drill.current.truck

  <div class="readouts">
    for answer in answers.arcs { <ArcReadout answer={answer}/> }
    <section id="reach">
      <h2>"Longest throw"</h2>
      <strong>"{answers.longest.distance} m"</strong>
      <p>
        {wording.against_still_air(
          answers.longest.distance - answers.longest_in_still_air.distance
        )}
      </p>
    </section>
    <ParkingReadout/>
    <section id="water">
      <h2>"Water available"</h2>
      <strong>"{answers.water_seconds} s"</strong>
      <p>"From {@truck.tank.with_commas()} L at {@truck.flow.with_commas()} L/min."</p>
    </section>
  </div>
}

view ArcReadout(answer: Answer) {
  <section
    id="arc-{answer.branch.name}"
    class="branch-{answer.branch.name}"
    class.withheld={answer.outcome is not :offered(_)}
  >
    <h2>{answer.branch.label}</h2>
    <strong>{wording.headline(answer.outcome)}</strong>
    <p>{wording.explanation(answer.outcome, drill.current.truck)}</p>
    if answer.band is some(band) and drill.current.weather.gust > 0 {
      <p>{wording.gust_spread(band)}</p>
      if band.strikes is some(kind) {
        <p class="warning">"A gust can put it on the {kind.label}."</p>
      }
    }
  </section>
}

view ParkingReadout() {
  layout = drill.current.layout

  <section id="parking">
    <h2>"Parking, from the landing point"</h2>
    for sentence in wording.parking_distances(answers.spots, layout.aim) {
      <p class="distances">{sentence}</p>
    }
    if parking.nearest_workable(answers.spots, layout.truck_at) is some(mark) {
      if mark != layout.truck_at {
        <button class="small" on.click={drill.change(it => it.layout.truck_at = mark)}>
          "Drive {(mark - layout.truck_at).abs()} m to a workable spot"
        </button>
      }
    } else {
      <p class="distances">"It can't be reached from anywhere on this ground."</p>
    }
  </section>
}
