// Starting a test, and its questions.
import icons { Icon }
import ../drill
import ../examiner
import ../rules/quiz { Quiz, hindrance }
import ../wording

// This stands under the picture, where a longer sentence can't push that down during a drag.
pub view TestStarter() {
  live hindered_by = hindrance(drill.current)

  <div class="starter">
    <button
      id="test-me"
      class="primary"
      aria-describedby="test-note"
      disabled={@hindered_by is not none}
      on.click={examiner.start()}
    >
      <Icon name={icons.graduation_cap}/>"Test me"
    </button>
    <small id="test-note" class="muted">{wording.invitation(@hindered_by)}</small>
  </div>
}

pub view TestCard(quiz: Quiz) {
  fn leave() {
    examiner.leave()
    Window.focus("test-me")
  }

  <section class="card test" aria-label="The test">
    <Facts quiz={quiz}/>
    <button class="ghost leave" on.click={leave()}>
      <Icon name={icons.log_out}/>"Leave the test"
    </button>
  </section>
}

view Facts(quiz: Quiz) {
  <div id="question">
    <h2 tabindex="-1" autofocus>"Question {quiz.at + 1} of {quiz.questions.size}"</h2>
    <p><b>{wording.wind(quiz.scene().tailwind())}</b></p>
    <p>{wording.landing_point(quiz.scene().layout)}</p>
    <p>"{quiz.seconds_left} s of water left"</p>
  </div>
}
