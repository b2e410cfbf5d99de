// Running a test on the drill. It's never saved, so a reload ends it.
import widgets/toasts
import ./activities
import ./drill
import ./rules/obstacles { Mark }
import ./rules/quiz { Quiz }
import ./rules/units { Degrees }

var latest: Quiz? = none

// Where the trainee has set the nozzle.
pub var tilt: Degrees = 0

pub live current = if activities.is_testing { @latest } else { none }
pub live is_parking = @current?.phase == :parking

pub fn start() {
  @latest = Quiz.start(drill.settled) else return
  @tilt = 0
  drill.abandon()
  activities.report(:test_started)
  activities.begin(:test)
}

pub fn set_tilt(wanted: Degrees) {
  if @current?.drill.truck.can_tilt_to(wanted) == true { @tilt = wanted }
}

pub fn shoot(entered: Degrees) { take_step(it => it.shoot(entered)) }

pub fn call() { take_step(it => it.call()) }

pub fn move_truck(mark: Mark) { take_step(it => it.move_truck(mark)) }

pub fn park() {
  take_step(it => it.park())
  activities.report(:truck_parked)
}

pub fn go_on() {
  take_step(it => it.go_on())
  @tilt = 0
}

fn take_step(step: fn(edit Quiz)) {
  var next = @current else return
  step(edit next)
  @latest = next
}

pub fn leave() {
  @latest = none
  activities.report(:test_left)
}

// Leaving a test forgets it, so one that has ended and isn't forgotten was ended by another tab.
task report_interruption {
  run while @latest is not none and not activities.is_testing

  toasts.show("The drill was changed in another tab, which ended the test.", kind: :warning)
}
