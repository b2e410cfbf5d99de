// Starting a test, and its questions.
import icons { Icon }
import ../drill
import ../examiner
import ../rules/quiz { Question, Quiz, hindrance, most_tries, seconds_in_a_shot }
import ../rules/units { Degrees }
import ../wording
import ./close_enough
import ./score { Score }
import ./slider { Slider, whole }

// This stands under the picture, where a longer sentence can't push that down during a drag.
pub view TestStarter() {
  live hindered_by = hindrance(drill.current)

  <div class="starter">
    <button
      id="test-me"
      class="primary"
      aria-describedby="test-note"
      disabled={@hindered_by is not none}
      on.click={examiner.start()}
    >
      <Icon name={icons.graduation_cap}/>"Test me"
    </button>
    <small id="test-note" class="muted">{wording.invitation(@hindered_by)}</small>
  </div>
}

pub view TestCard(quiz: Quiz) {
  fn leave() {
    examiner.leave()
    Window.focus("test-me")
  }

  // No step of a test can be taken back, so a key that's held down takes only one.
  <section
    class="card test"
    aria-label="The test"
    on.keydown.enter={if event.repeat { event.prevent_default() }}
  >
    if quiz.phase == :scored {
      <Score quiz={quiz}/>
    } else {
      <Facts quiz={quiz} key={quiz.at}/>
      match quiz.phase {
        :aiming => <Aiming quiz={quiz}/>
        :parking => <Parking quiz={quiz}/>
        else => <Finished quiz={quiz}/>
      }
      <Tries question={quiz.question()}/>
    }
    <button class="ghost leave" on.click={leave()}>
      <Icon name={icons.log_out}/>"Leave the test"
    </button>
  </section>
}

view Facts(quiz: Quiz) {
  <div id="question">
    <h2 tabindex="-1" autofocus>"Question {quiz.at + 1} of {quiz.questions.size}"</h2>
    <p><b>{wording.wind(quiz.scene().tailwind())}</b></p>
    <p>{wording.landing_point(quiz.scene().layout)}</p>
    <p>"{quiz.seconds_left} s of water left"</p>
  </div>
}

view Aiming(quiz: Quiz) {
  // The field may hold a tilt that can't be shot. The nozzle stays at the last one that could.
  var entry: Degrees? = 0

  fn slide(tenths: Int) {
    @entry = Degrees.units(tenths)
    examiner.set_tilt(Degrees.units(tenths))
  }

  (lowest, highest) = (quiz.drill.truck.lowest_tilt, quiz.drill.truck.highest_tilt)

  <form class="step" on.submit={examiner.shoot(@entry else return)}>
    <div class="tilt-fields">
      <label>
        "Tilt (°)"
        <input
          type="number"
          required
          aria-describedby="tilt-note"
          min={F64(lowest)}
          max={F64(highest)}
          step="0.1"
          value={edit @entry}
          on.input={examiner.set_tilt(@entry else return)}
        />
      </label>
      <Slider
        aria-label="Tilt"
        aria-valuetext="{examiner.tilt}°"
        min={lowest.units}
        max={highest.units}
        setting={F64(examiner.tilt.units)}
        on.slide={slide(whole(value))}
        on.cancel={slide(whole(value))}
      />
    </div>
    <small id="tilt-note" class="muted">
      "From {lowest}° to {highest}°, in tenths. A shot uses {seconds_in_a_shot} s of water."
    </small>
    <div class="row">
      // This button stays after a miss, so a double click would shoot twice.
      <button class="primary" data-one-press=""><Icon name={icons.droplets}/>"Shoot"</button>
      <button type="button" on.click={examiner.call()}>
        <Icon name={icons.ban}/>"Can't reach from here"
      </button>
    </div>
  </form>
}

view Parking(quiz: Quiz) {
  <div class="step">
    <p><b>"The truck is at the {quiz.truck_at} m mark."</b></p>
    <small class="muted">
      "Drag it, or use the arrow keys, with Shift for 5 m. You can only park once."
    </small>
    <div class="row">
      <button class="primary" on.click={examiner.park()}>
        <Icon name={icons.square_parking}/>"Park here"
      </button>
    </div>
  </div>
}

view Finished(quiz: Quiz) {
  <div class="step">
    <strong id="points" tabindex="-1" autofocus>
      {quiz.question().points().with_noun("point", "points")}
    </strong>
    if quiz.seconds_left < seconds_in_a_shot {
      <p>"There's too little water for another shot, so this question is the last."</p>
    }
    <div class="row">
      <button class="primary" on.click={examiner.go_on()}>
        if quiz.is_last() { "See the score" } else { "Next question" }
      </button>
    </div>
  </div>
}

view Tries(question: Question) {
  <div class="tries">
    <h3>"Tries used: {question.tries.size} of {most_tries}"</h3>
    <ol id="tries" aria-live="polite">
      for i, made in question.tries key i {
        <li class.won={made.is_won()}>
          <span class="muted">"{wording.attempt(made)}: "</span><b>{wording.upshot(made)}</b>
        </li>
      }
    </ol>
    if close_enough.spot == :under_tries { <p class="muted">{wording.close_enough}</p> }
  </div>
}
