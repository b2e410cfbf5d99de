// Where the nozzle points, and opening it on an offered arc.
import ./activities
import ./answers
import ./drill
import ./examiner
import ./on_show
import ./rules/arcs { Branch }
import ./rules/attack { Attack }
import ./rules/paths { end_of }

var branch_opened: Branch? = none
var latest = Attack()

// Whatever ends a spray closes the nozzle and lights the fire again.
pub live open_on = if activities.has_spray { @branch_opened } else { none }
pub live shown = if activities.has_spray { some(@latest) } else { none }

live arc = answers.arcs.first_where(answer => answer.branch == @open_on)?.outcome.arc()
live gust = @latest.gust_share() * F64(drill.current.weather.gust)
pub live stream = @arc.map(it => drill.current.stream_until_stopped(it.tilt, @gust))

// The nozzle points along the arc that's being sprayed, or else the first that's offered. That
// would give an open question away, so there the trainee sets it.
pub live tilt = if on_show.has_answers {
  @arc?.tilt else answers.arcs.filter_map(answer => answer.outcome.arc()?.tilt).first() else 0
} else {
  examiner.tilt
}

pub fn open(branch: Branch) {
  (@branch_opened, @latest) = (branch, Attack())
  activities.begin(:spray)
}

pub fn close() { @branch_opened = none }

fn spray(ms: Size) {
  path = @stream else return close()
  truck = drill.current.truck
  is_on_target = drill.current.layout.is_in_pan(end_of(path))
  @latest.spray(ms, truck.tank, truck.flow, is_on_target)
  if @latest.is_fire_out() or @latest.ms_left(truck.tank, truck.flow) == 0 { close() }
}

task run {
  run while @open_on is not none

  var last_frame = (await Window.next_frame()).round()
  loop {
    now = (await Window.next_frame()).round()

    // A hidden tab gets no frames, so a long gap counts as a short one.
    spray((now - last_frame).to_int_clamped(0, 250))
    last_frame = now
  }
}
