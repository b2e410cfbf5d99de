// The sentences in which the page gives its answers.
import ./rules/arcs { Branch, Outcome }
import ./rules/attack { Attack }
import ./rules/gusts { Band }
import ./rules/parking { Rating, Span, distances }
import ./rules/quiz { Hindrance, Try, seconds_in_a_shot }
import ./rules/scene { Aim, Layout, Truck }
import ./rules/shots { Effect, Shot }
import ./rules/strikes { Strike }
import ./rules/units { Degrees, Meters, meters_per_second_in_a_knot }

pub fn wind(tailwind: Int) -> Text {
  speed = wind_speed(tailwind) else return wind_name(tailwind)
  "{wind_name(tailwind)} {speed}"
}

pub fn wind_name(tailwind: Int) -> Text {
  if tailwind == 0 { return "Still air" }
  "{tailwind.abs()} kt {if tailwind < 0 { "headwind" } else { "tailwind" }}"
}

// What goes in brackets after the wind's name, unless the air is still.
pub fn wind_speed(tailwind: Int) -> Text? {
  if tailwind == 0 { return none }
  "({(F64(tailwind.abs()) * meters_per_second_in_a_knot).to_fixed(1)} m/s)"
}

pub fn verdict(offered: [Branch]) -> Text {
  match offered {
    [] => "Unreachable from here"
    [branch] => "Only the {branch.name} arc reaches"
    else => "Both arcs reach"
  }
}

pub fn landing_point(layout: Layout) -> Text {
  ahead = "{Meters.units(layout.aim_ahead().x / 10)} m away"
  if layout.aim.y > 0 { return "Aiming {ahead} and {layout.aim.y} m up" }
  if layout.is_in_pan(layout.aim.point()) {
    "Aiming at the fire, {ahead}"
  } else {
    "Aiming at the ground, {ahead}"
  }
}

pub fn headline(outcome: Outcome) -> Text {
  match outcome {
    :offered(arc) => "{arc.tilt}°"
    :blocked(_, _) => "Blocked"
    :past_limit(tilt) => if tilt > 0 { "Too steep" } else { "Too close" }
    :out_of_range => "Out of range"
    :no_room => "No room"
  }
}

pub fn explanation(outcome: Outcome, truck: Truck) -> Text {
  match outcome {
    :offered(arc) => "Peaks at {((arc.path.map(point => point.y).max() else 0) + 50) / 100} m."
    :blocked(kind, _) => "The {kind.label} is in the way."
    :past_limit(tilt) => "It needs {tilt}°, and the nozzle stops at {limit_toward(tilt, truck)}°."
    :out_of_range => "No such arc gets there in this wind."
    :no_room => "The truck is parked on the fire or an obstacle."
  }
}

fn limit_toward(tilt: Degrees, truck: Truck) -> Degrees {
  if tilt > 0 { truck.highest_tilt } else { truck.lowest_tilt }
}

pub fn gust_spread(band: Band) -> Text {
  range = "{overshoot(band.shortest)} to {overshoot(band.longest)}"
  miss = band.widest_miss else return "In gusts, {range}."
  "In gusts, it passes within {miss.to_fixed(1)} m, and lands {range}."
}

fn overshoot(meters: F64) -> Text {
  "{meters.abs().to_fixed(1)} m {if meters < 0.0 { "short" } else { "long" }}"
}

pub fn warning(strike: Strike) -> Text {
  if strike.puff == 0 { return "It goes on to hit the {strike.kind.label}." }
  "A gust can put it on the {strike.kind.label}."
}

pub fn against_still_air(gain: Meters) -> Text {
  if gain == 0 { return "The same as in still air." }
  "{gain.abs()} m {if gain < 0 { "shorter" } else { "longer" }} than in still air."
}

// The workable distances from the landing point, with a sentence for each side that has any.
pub fn parking_distances(spots: [Rating], aim: Aim) -> List<Text> {
  found = distances(spots, aim)
  (left, right) = (found.left.map(span), found.right.map(span))

  var sentences = List<Text>()
  if not left.is_empty() { sentences.push("{left.join(", ")} m to its left.") }
  if not right.is_empty() { sentences.push("{right.join(", ")} m to its right.") }
  sentences
}

fn span(it: Span) -> Text {
  (if it.near == it.far { "{it.near}" } else { "{it.near}–{it.far}" }).replace(".0", "")
}

pub fn attack_report(attack: Attack, truck: Truck, is_open: Bool) -> Text {
  if is_open {
    return "Spraying, with {attack.seconds_left(truck.tank, truck.flow)} s left."
  }

  ending = if attack.is_fire_out() {
    "Fire out"
  } else if attack.ms_left(truck.tank, truck.flow) == 0 {
    "Tank empty"
  } else {
    "Stopped"
  }

  "{ending} after {attack.elapsed_ms / 1000} s and {attack.liters_used().with_commas()} L."
}

pub fn invitation(hindrance: Hindrance?) -> Text {
  match hindrance {
    none => "Five questions on this drill, with the answers hidden."
    some(:little_water) => "A test needs at least {seconds_in_a_shot} s of water in the tank."
    some(:no_room) => "A test needs room for the truck. Move it off the fire or the obstacle."
  }
}

// What the trainee did.
pub fn attempt(made: Try) -> Text {
  if made is :shot(shot) { "Shot at {shot.tilt}°" } else { "Can't reach from here" }
}

// What came of it.
pub fn upshot(made: Try) -> Text {
  match made {
    :shot(shot) => shot_effect(shot.effect)
    :wrong_call => "Wrong: an arc does reach."
    :right_call => "Right. Now park where an arc reaches."
    :nowhere_to_park => "Right, and there's nowhere to park that would do."
    :parked(true) => "Right, and an arc reaches from where you parked."
    :parked(false) => "Right, but no arc reaches from where you parked."
  }
}

pub const close_enough = "Close enough for a hit, though no arc reaches the exact point."

pub fn held_shot(shot: Shot) -> Text { "Held at {shot.tilt}°: {shot_effect(shot.effect)}" }

// A held tilt outlasts a change to the nozzle's limits, which can leave it beyond them.
pub fn beyond_limit(tilt: Degrees, truck: Truck) -> Text? {
  if truck.can_tilt_to(tilt) { return none }
  "That tilt is past the nozzle's limit of {limit_toward(tilt, truck)}°."
}

fn shot_effect(effect: Effect) -> Text {
  match effect {
    :hit => "Hit."
    :stopped(kind) => "Stopped by the {kind.label}."
    :short(meters) => "{meters} m short."
    :long(meters) => "{meters} m long."
    :missed(meters) => "Missed by {meters} m."
  }
}
