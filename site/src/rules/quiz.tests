import ./arcs { Branch }
import ./obstacles { Obstacle }
import ./samples { busy_scene, lesson, sample }

fn started(drill: Scene) -> Quiz { Quiz.start(drill) else panic("the test should start") }

fn with_tank(liters: water.Liters) -> Scene {
  var drill = lesson(:headwind)
  drill.truck.tank = liters
  drill
}

fn tailwinds(drill: Scene) -> List<Int> { started(drill).questions.map(it => it.tailwind) }

test "the winds are reckoned from the way that the truck faces, and held within 40 kt" {
  expect tailwinds(lesson(:headwind)) == [-10, -18, -2, -26, 6]
  expect tailwinds(sample(110, wind: -30)) == [30, 22, 38, 14, 40]
  expect tailwinds(sample(15, wind: -35)) == [-35, -40, -27, -40, -19]
  expect started(sample(110, wind: -30, gust: 3)).scene() == sample(110, wind: -30, gust: 3)
}

test "a test needs ten seconds of water, and room for the truck" {
  expect hindrance(with_tank(466)) == :little_water and Quiz.start(with_tank(466)) is none
  expect started(with_tank(467)).seconds_left == 10
  crowded = parked_at(lesson(:headwind), 38)
  expect hindrance(crowded) == :no_room and Quiz.start(crowded) is none
}

test "a hit scores 3, 2 or 1, and three misses score nothing" {
  misses = each(0, 1, 2, 3)
  var quiz = started(lesson(:headwind))
  for _ in 0..misses { quiz.shoot(12) }
  quiz.shoot(18)
  expect quiz.phase == :finished and quiz.total() == 3 - misses
  expect quiz.seconds_left == [118, 108, 98, 98][misses]
}

test "a tilt past a limit costs nothing, and one at the limit is shot" {
  var quiz = started(lesson(:cooling))
  for tilt in [Degrees(70) + 0.1, Degrees(-15) - 0.1] { quiz.shoot(tilt) }
  expect quiz == started(lesson(:cooling))
  for tilt in [70, -15] { quiz.shoot(Degrees(tilt)) }
  expect quiz.question().tries.size == 2
}

test "the shot that drains the tank ends the test, and scores if it hits" {
  var quiz = started(with_tank(1399))
  (tilt, points) = each((12, 0), (18, 2))
  quiz.shoot(10)
  quiz.shoot(Degrees(tilt))
  expect quiz.phase == :finished and quiz.seconds_left == 9
  quiz.go_on()
  expect quiz.phase == :scored and quiz.total() == points
}

test "ten seconds are enough for another question" {
  var quiz = started(with_tank(934))
  quiz.shoot(18)
  quiz.go_on()
  expect quiz.phase == :aiming and quiz.seconds_left == 10
}

test "a right call on the last try still leaves the parking, where the wind blows as before" {
  var quiz = started(lesson(:upwind))
  for _ in 0..2 { quiz.shoot(0) }
  quiz.call()
  quiz.move_truck(100)
  expect quiz.phase == :parking and quiz.scene().tailwind() == 22
  quiz.park()
  expect quiz.total() == 1 and quiz.question().tailwind == -22
}

test "parking wins where the only arc has a warning, and loses on an obstacle" {
  drill = lesson(:upwind)
  warned = survey(drill).either.find(:warned) else panic("some mark should have a warning")
  (mark, points) = each((Mark(warned), 3), (24, 0))
  var quiz = started(drill)
  quiz.call()
  quiz.move_truck(mark)
  quiz.park()
  expect quiz.phase == :finished and quiz.total() == points
}

test "with nowhere to park, the call wins at once" {
  var quiz = started(sample(15, obstacles: [Obstacle { kind: :container, at: 60 }]))
  quiz.call()
  expect quiz.phase == :finished and quiz.total() == 3
}

test "what the page would show wins every question at the first try" {
  set_time_limit(120s)
  var quiz = Quiz.start(busy_scene(each(0..24))) else return
  while quiz.phase != :scored {
    scene = quiz.scene()
    if Branch.all.filter_map(branch => solve(scene, branch).arc()).last() is some(arc) {
      quiz.shoot(arc.tilt)
    } else {
      quiz.call()
      if nearest_workable(survey(scene).either, 0) is some(mark) { quiz.move_truck(mark) }
      quiz.park()
    }

    expect quiz.question().points() == 3
    quiz.go_on()
  }

  expect quiz.total() == 15
}

type Step = shoot(Degrees) | call | move(Mark) | park | go_on

test "a step that's out of turn changes nothing" {
  var quiz = started(lesson(:upwind))
  steps: List<Step> = [:shoot(30), :call, :move(100), :park, :go_on]
  for (phase, allowed) in [
    (Phase.aiming, steps[0..2]),
    (Phase.parking, steps[2..4]),
    (Phase.finished, steps[4..]),
  ] {
    before = quiz
    for step in steps.filter(it => not allowed.has(it)) { take_step(edit quiz, step) }
    expect quiz.phase == phase and quiz == before
    for step in allowed { take_step(edit quiz, step) }
  }

  expect quiz.at == 1 and quiz.total() == 2 and quiz.truck_at == 12
}

fn take_step(edit quiz: Quiz, step: Step) {
  match step {
    :shoot(tilt) => quiz.shoot(tilt)
    :call => quiz.call()
    :move(mark) => quiz.move_truck(mark)
    :park => quiz.park()
    :go_on => quiz.go_on()
  }
}
