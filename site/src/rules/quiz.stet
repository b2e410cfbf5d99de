// A test of five questions on one drill, which share one tank of water.
import ./aiming { solve }
import ./arcs { Branch }
import ./obstacles { Mark, ground_length }
import ./parking { is_borne_out, nearest_workable, parked_at, survey }
import ./scene { Scene, Weather, Wind }
import ./shots { Shot }
import ./units { Degrees }
import ./water { seconds_available }

pub const most_tries = 3
pub const seconds_in_a_shot = 10

// The knots of tailwind that each question adds to the drill's.
const wind_changes: List<Int> = [0, -8, 8, -16, 16]

// A right call gives way to `parked`, since the two are one try. It's `nowhere_to_park` instead if
// no mark is workable.
pub type Try = shot(Shot) | wrong_call | right_call | nowhere_to_park | parked(is_workable: Bool)

pub fn Try.is_won(self) -> Bool {
  match self {
    :shot(shot) => shot.effect == :hit
    :parked(is_workable) => is_workable
    :nowhere_to_park => true
    :wrong_call | :right_call => false
  }
}

// The tailwind is that of a truck where the drill has it.
pub data Question { tailwind: Wind, tries: List<Try> = [] }

spec fn shots_in(question: Question) -> Int { question.tries.count(it => it is :shot(_)) }

pub fn Question.has_hit(self) -> Bool {
  @tries.any(it => it is :shot(shot) and shot.effect == :hit)
}

pub fn Question.points(self) -> Int {
  if @tries.last()?.is_won() == true { most_tries + 1 - @tries.size } else { 0 }
}

// A question is open while the trainee is aiming or parking. The whole test ends as `scored`.
pub type Phase = aiming | parking | finished | scored

pub type Hindrance = little_water | no_room

// Why a test can't start on this drill, if it can't.
pub fn hindrance(drill: Scene) -> Hindrance? {
  if seconds_available(drill.truck.tank, drill.truck.flow) < seconds_in_a_shot {
    return :little_water
  }

  if drill.layout.has_room_for_truck() { none } else { :no_room }
}

// `at` is the index of the question on show. Each step does nothing if it comes in the wrong phase.
pub type Quiz {
  pub readonly drill: Scene,
  pub readonly questions: List<Question>,
  pub readonly at: Size = 0,
  pub readonly phase: Phase = :aiming,
  pub readonly truck_at: Mark,
  pub readonly seconds_left: Int,
}
  claim every method { identical(@drill, old @drill) }
  claim @questions.size == 5 and @at < 5
  claim every question in @questions { question.tries.size <= 3 }
  claim every later in @at + 1..5 { @questions[later].tries.is_empty() }
  // Each shot takes 10 s from the one tank, and nothing else takes any.
  claim @seconds_left >= 0
  claim @seconds_left + 10 * @questions.sum(shots_in)
    == seconds_available(@drill.truck.tank, @drill.truck.flow)
  // A trainee who's aiming has a try and the water for it, and the truck is where the drill has it.
  claim if @phase == :aiming {
    @questions[@at].tries.size < 3 and @seconds_left >= 10 and @truck_at == @drill.layout.truck_at
  }
  claim if @phase == :parking { @questions[@at].tries.last() == :right_call }

// The harm to rule out is shooting water that was never in the tank.
pub proof fn the_tank_is_enough(quiz: Quiz) {
  claim quiz.questions.sum(shots_in) * 10 * quiz.drill.truck.flow <= quiz.drill.truck.tank * 60
}

pub fn Quiz.start(drill: Scene) -> Quiz? {
  claim (result is not none)
    == (drill.truck.tank * 6 >= drill.truck.flow and drill.layout.has_room_for_truck())
  claim if result is some(quiz) { identical(quiz.drill, drill) }

  if hindrance(drill) is not none { return none }
  Quiz {
    drill,
    questions: wind_changes.map(it => Question {
      tailwind: (drill.tailwind() + it).clamp(-40, 40),
    }),
    truck_at: drill.layout.truck_at,
    seconds_left: seconds_available(drill.truck.tank, drill.truck.flow),
  }
}

pub fn Quiz.question(self) -> Question { @questions[@at] }

// The drill in this question's wind, which doesn't turn round if the truck does.
pub fn Quiz.scene(self) -> Scene {
  claim identical(
    @drill,
    parked_at(
      Scene { ..result, weather: Weather { ..result.weather, wind: @drill.weather.wind } },
      @drill.layout.truck_at,
    ),
  )

  weather = Weather { ..@drill.weather, wind: @question().tailwind * @drill.layout.facing() }
  parked_at(Scene { ..@drill, weather }, @truck_at)
}

pub fn Quiz.is_last(self) -> Bool {
  @at == @questions.size - 1 or @seconds_left < seconds_in_a_shot
}

pub fn Quiz.total(self) -> Int { @questions.sum(it => it.points()) }

pub fn Quiz.shoot(edit self, tilt: Degrees) {
  claim if old @phase == :aiming and @drill.truck.lowest_tilt <= tilt <= @drill.truck.highest_tilt {
    @questions[@at].tries == old @questions[@at].tries + [:shot(shots.shoot(old @scene(), tilt))]
  } else {
    identical(self, old self)
  }

  if @phase != :aiming or not @drill.truck.can_tilt_to(tilt) { return }
  shot = shots.shoot(@scene(), tilt)
  @questions[@at].tries.push(:shot(shot))
  @seconds_left -= seconds_in_a_shot
  is_spent = @questions[@at].tries.size == most_tries or @seconds_left < seconds_in_a_shot
  if shot.effect == :hit or is_spent { @phase = :finished }
}

// The trainee says that the landing point can't be reached from here.
pub fn Quiz.call(edit self) {
  claim if old @phase == :aiming {
    @questions[@at].tries == old @questions[@at].tries + [judge_call(old @scene())]
      and (@phase == :parking) == (@questions[@at].tries.last() == :right_call)
  }

  if @phase != :aiming { return }
  call = judge_call(@scene())
  @questions[@at].tries.push(call)
  @phase = if call is :right_call { :parking } else { :finished }
}

fn judge_call(scene: Scene) -> Try {
  claim result is :wrong_call | :right_call | :nowhere_to_park
  claim is_borne_out(result is :wrong_call, scene, scene.layout.truck_at)

  // The trainee is asked to park only if some mark would do, and let off only if none would.
  claim if result is :right_call {
    any mark in 0..=ground_length { is_borne_out(true, scene, mark) }
  }

  claim if result is :nowhere_to_park {
    every mark in 0..=ground_length { is_borne_out(false, scene, mark) }
  }

  if is_reachable(scene) { return :wrong_call }
  spot = nearest_workable(survey(scene).either, scene.layout.truck_at)
  if spot is none { :nowhere_to_park } else { :right_call }
}

fn is_reachable(scene: Scene) -> Bool {
  solve(scene, :low) is :offered(_) or solve(scene, :high) is :offered(_)
}

pub fn Quiz.move_truck(edit self, mark: Mark) {
  if @phase == :parking { @truck_at = mark }
}

pub fn Quiz.park(edit self) {
  claim if old @phase == :parking {
    is_borne_out(@questions[@at].tries.last() == :parked(true), old @scene(), @truck_at)
  }

  if @phase != :parking { return }
  parked = Try.parked(is_reachable(@scene()))
  edit tries = @questions[@at].tries
  tries[tries.size - 1] = parked
  @phase = :finished
}

pub fn Quiz.go_on(edit self) {
  if @phase != :finished { return }
  if @is_last() {
    @phase = :scored
  } else {
    (@at, @phase, @truck_at) = (@at + 1, :aiming, @drill.layout.truck_at)
  }
}
