// Running a test on the drill. It's never saved, so a reload ends it.
import widgets/toasts
import ./drill
import ./rules/quiz { Quiz }

var latest: Quiz? = none

// The drill is locked for as long as a test lasts, and a change in another tab unlocks it.
pub live current = if drill.is_locked { @latest } else { none }
pub live is_running = @current is not none

pub fn start() {
  @latest = Quiz.start(drill.settled) else return
  drill.lock()
}

pub fn leave() {
  @latest = none
  drill.unlock()
}

task report_interruption {
  run while @latest is not none and not drill.is_locked

  toasts.show("The drill was changed in another tab, which ended the test.", kind: :warning)
}
