// Running a test on the drill. It's never saved, so a reload ends it.
import widgets/toasts
import ./drill
import ./rules/obstacles { Mark }
import ./rules/quiz { Quiz }
import ./rules/units { Degrees }

var latest: Quiz? = none

// Where the trainee has set the nozzle.
pub var tilt: Degrees = 0

// This lets a drag of the truck tell that it has been parked.
pub var times_parked = 0

// The drill is locked for as long as a test lasts, and a change in another tab unlocks it.
pub live current = if drill.is_locked { @latest } else { none }
pub live is_running = @current is not none
pub live is_parking = @current?.phase == :parking

pub fn start() {
  @latest = Quiz.start(drill.settled) else return
  @tilt = 0
  drill.lock()
}

pub fn set_tilt(wanted: Degrees) {
  if @current?.drill.truck.can_tilt_to(wanted) == true { @tilt = wanted }
}

pub fn shoot(entered: Degrees) { take_step(it => it.shoot(entered)) }

pub fn call() { take_step(it => it.call()) }

pub fn move_truck(mark: Mark) { take_step(it => it.move_truck(mark)) }

pub fn park() {
  take_step(it => it.park())
  @times_parked += 1
}

pub fn go_on() {
  take_step(it => it.go_on())
  @tilt = 0
}

fn take_step(step: fn(edit Quiz)) {
  var next = @current else return
  step(edit next)
  @latest = next
}

pub fn leave() {
  @latest = none
  drill.unlock()
}

task report_interruption {
  run while @latest is not none and not drill.is_locked

  toasts.show("The drill was changed in another tab, which ended the test.", kind: :warning)
}
