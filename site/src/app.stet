import browser
import widgets/shortcuts { Command }
import widgets/toasts
import widgets/tooltips { Tooltips }
import ./activities
import ./drill
import ./examiner
import ./on_show
import ./panels/desk { Desk }
import ./panels/holding { HeldLine }
import ./panels/questions { TestCard, TestStarter }
import ./panels/readouts { Readouts, Verdict }
import ./panels/toolbar { Toolbar }
import ./panels/weather { WeatherControls }
import ./picture/dragging
import ./picture/stage { Stage }
import ./presses

type Shortcut = undo | redo

const commands: List<Command<Shortcut>> = [
  Command { id: :undo, label: "Undo", keys: "mod+z" },
  Command { id: :redo, label: "Redo", keys: "mod+shift+z" },
]

var listener = shortcuts.Listener()

fn press(event: KeyEvent) {
  if event.key == "Escape" { dragging.cancel() }
  match @listener.press(event, commands) else return {
    :undo => drill.step_back()
    :redo => drill.step_forward()
  }
}

// The notice outlasts the next save, which makes the drill readable but doesn't bring it back.
task report_lost_drill {
  run while drill.is_lost

  toasts.show(
    "Your saved drill couldn't be read, so this is the first lesson, with made-up throws.",
    kind: :warning,
    duration: 0s,
  )
}

view Page() {
  <main on.mount={presses.guard(element)} on.keydown={press(event)}>
    <header class="row">
      <hgroup>
        <h1>"Water Stream Reach"</h1>
        <p>
          if activities.is_testing {
            "Judge the wind, and put the water on the crosshair."
          } else {
            "Drag the crosshair, the truck or the fuselage, and see what the wind does to the stream."
          }
        </p>
      </hgroup>
      if not activities.is_testing { <Toolbar/> }
    </header>
    if examiner.current?.phase != :scored {
      <div class="scene">
        if on_show.has_answers { <Verdict/> }
        <Stage/>
      </div>
    }
    if examiner.current is some(quiz) {
      <TestCard quiz={quiz}/>
    } else {
      <div class="controls"><WeatherControls/><TestStarter/></div>
    }
    <HeldLine/>
    if on_show.has_answers { <Readouts/> }
    if not activities.is_testing { <Desk/> }
    <Tooltips/>
    <toasts.ToastList/>
  </main>
}
