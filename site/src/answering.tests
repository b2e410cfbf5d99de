// Answering a test's questions, by shots, calls and parking, and the score that they earn.
import test_tabs { BrowserTab, css, open_tab, wait }
import ./helpers/acting { drag, open_on_phone, point_at, pull, shoot, start_test_on }
import ./helpers/reading {
  drawn, drawn_end, place_of, question, readout, text_of, times_close_enough, upshots,
}
import ./rules/fine { Place }
import ./rules/obstacles { Obstacle }
import ./rules/samples { lesson, sample }

with test_tabs

fn nozzle_turn(tab: BrowserTab) -> Text? {
  (try tab.attribute(css(".nozzle"), "transform")).cut_last(' ').1
}

test "two misses and a hit score 1, and then the traces and the answers are on show" {
  tab = open_tab("/")
  tab.click("Test me")
  tab.click("Shoot")
  shoot(tab, "12")
  expect tab.count(css(".shot")) == 2 and tab.count(css(".stream, .verdict, .readouts")) == 0
  shoot(tab, "18")
  expect upshots(tab) == ["Stopped by the container.", "5.0 m short.", "Hit."]
  expect text_of(tab, "points") == "1 point" and question(tab)[3] == "98 s of water left"
  expect times_close_enough(tab) == 0
  expect tab.count(css(".shot")) == 3 and tab.texts(css(".tilt")) == ["17.7°", "49.2°"]
  expect text_of(tab, "verdict") == "Both arcs reach" and readout(tab, "reach")[0] == "50.5 m"
  expect tab.count(css(".band")) == 2 and tab.count(css(".readouts button, #water, .movable")) == 0

  tab.click("Next question")
  expect question(tab)[..2] == ["Question 2 of 5", "18 kt headwind (9.3 m/s)"]
  expect tab.count(css(".shot, .stream, .verdict, .readouts")) == 0 and upshots(tab).is_empty()
  expect tab.value("Tilt (°)").to_float() == 0.0 and nozzle_turn(tab) == "rotate(0)"
}

test "a trace runs from the nozzle to where the water stops" {
  tab = start_test_on(lesson(:headwind))
  shoot(tab, "12")
  expect drawn(tab, ".shot polyline")[0] == Place { x: 15.0, y: 4.0 }
  end = drawn_end(tab, ".shot polyline")
  expect end.x.is_near(55.0, 0.1) and end.y == 0.0
}

test "a tilt that's past a limit or isn't in tenths costs nothing" {
  tab = start_test_on(lesson(:cooling))
  for tilt in ["70.1", "-15.1", "60.05", ""] { shoot(tab, tilt) }
  expect upshots(tab).is_empty() and question(tab)[3] == "128 s of water left"
  for tilt in ["60", "62", "64"] { shoot(tab, tilt) }
  expect upshots(tab) == ["Missed by 3.8 m.", "Stopped by the fuselage.", "Hit."]
}

test "the field and the slider both turn the nozzle, and follow each other" {
  tab = start_test_on(lesson(:headwind))
  tab.type("Tilt (°)", "-12.5")
  expect nozzle_turn(tab) == "rotate(12.5)" and tab.value("Tilt") == "-125"
  tab.type("Tilt", "177")
  expect nozzle_turn(tab) == "rotate(-17.7)" and tab.value("Tilt (°)") == "17.7"
  tab.click("Shoot")
  expect tab.texts(css("#tries li")) == ["Shot at 17.7°: Hit."]
}

test "a truck that faces left has its winds reckoned from its own side" {
  tab = start_test_on(sample(110, wind: -30))
  shoot(tab, "9.5")
  expect upshots(tab) == ["Hit."] and question(tab)[1] == "30 kt tailwind (15.4 m/s)"
  tab.click("Next question")
  expect question(tab)[1] == "22 kt tailwind (11.3 m/s)"
}

fn score(tab: BrowserTab) -> List<Text> { tab.texts(css("#score h2, #score hgroup p")) }

fn score_rows(tab: BrowserTab) -> List<Text> {
  tab.texts(css("#score tbody td")).chunks(4).map(cells => cells.join(" | "))
}

test "the test is over once there's too little water for a shot" {
  var scene = lesson(:headwind)
  scene.truck.tank = 1399
  tab = start_test_on(scene)
  expect question(tab)[3] == "29 s of water left" and tab.is_visible("Shoot")
  for tilt in ["10", "12"] { shoot(tab, tilt) }
  expect text_of(tab, "points") == "0 points" and not tab.is_visible("Shoot")
  expect tab.is_visible("There's too little water for another shot, so this question is the last.")

  tab.click("See the score")
  expect score(tab) == ["0 out of 15", "9 s of water left"]
  expect score_rows(tab) == [
    "Question 1 | 10 kt headwind (5.1 m/s) | 2 | 0",
    "Question 2 | 18 kt headwind (9.3 m/s) | 0 | 0",
    "Question 3 | 2 kt headwind (1.0 m/s) | 0 | 0",
    "Question 4 | 26 kt headwind (13.4 m/s) | 0 | 0",
    "Question 5 | 6 kt tailwind (3.1 m/s) | 0 | 0",
  ]

  tab.click("Leave the test")
  expect readout(tab, "water")[0] == "29 s" and text_of(tab, "verdict") == "Both arcs reach"
}

const call = "Can't reach from here"

test "shots, calls and parking add up to the total" {
  set_time_limit(120s)
  tab = start_test_on(lesson(:headwind))
  for tilt in ["0", "12", "18"] { shoot(tab, tilt) }
  tab.click("Next question")
  shoot(tab, "30")
  tab.click(call)
  expect upshots(tab) == ["2.6 m short.", "Right. Now park where an arc reaches."]
  drag(tab, (10.0, 2.0), (20.0, 2.0))
  expect tab.is_visible("The truck is at the 25 m mark.") and not tab.is_visible("Shoot")
  expect tab.count(css(".stream, .lanes, .reach, .verdict, .readouts")) == 0
  tab.click("Park here")
  expect text_of(tab, "points") == "2 points" and place_of(tab, "Truck") == "25"
  expect text_of(tab, "verdict") == "Both arcs reach"
  expect text_of(tab, "aiming") == "Aiming at the fire, 35.0 m away"

  tab.click("Next question")
  expect question(tab)[1] == "2 kt headwind (1.0 m/s)" and place_of(tab, "Truck") == "15"
  tab.click(call)
  expect upshots(tab) == ["Wrong: an arc does reach."] and text_of(tab, "points") == "0 points"
  expect tab.texts(css(".tilt")) == ["13.2°", "61.7°"]

  tab.click("Next question")
  tab.click(call)
  tab.press_in("Truck", "shift+right")
  tab.click("Park here")
  expect upshots(tab) == ["Right, but no arc reaches from where you parked."]
  expect text_of(tab, "verdict") == "Unreachable from here"
  expect times_close_enough(tab) == 0
  expect tab.count(css(".workable")) > 0 and tab.count(css("#parking button")) == 0

  tab.click("Next question")
  for tilt in ["13", "11"] { shoot(tab, tilt) }
  expect upshots(tab) == ["3.5 m long.", "Hit."]
  tab.click("See the score")
  expect score(tab) == ["5 out of 15", "68 s of water left"]
  expect score_rows(tab) == [
    "Question 1 | 10 kt headwind (5.1 m/s) | 3 | 1",
    "Question 2 | 18 kt headwind (9.3 m/s) | 2 | 2",
    "Question 3 | 2 kt headwind (1.0 m/s) | 1 | 0",
    "Question 4 | 26 kt headwind (13.4 m/s) | 1 | 0",
    "Question 5 | 6 kt tailwind (3.1 m/s) | 2 | 2",
  ]
}

test "where the point is just out of reach, a shot and the call both score 3" {
  set_time_limit(120s)
  tab = start_test_on(lesson(:lob))
  for _ in 0..3 {
    for tilt in ["0", "1", "2"] { shoot(tab, tilt) }
    tab.click("Next question")
  }

  expect question(tab)[..2] == ["Question 4 of 5", "16 kt headwind (8.2 m/s)"]
  if each(true, false) {
    shoot(tab, "30")
    expect upshots(tab) == ["Hit."] and text_of(tab, "verdict") == "Unreachable from here"
    expect times_close_enough(tab) == 1
  } else {
    tab.click(call)
    for _ in 0..4 { tab.press_in("Truck", "right") }
    tab.click("Park here")
    expect place_of(tab, "Truck") == "20"
  }

  expect text_of(tab, "points") == "3 points"
}

test "parking where the only arc has a warning scores 3, and leaving puts the truck back" {
  var scene = lesson(:lob)
  scene.truck.highest_tilt = 45
  tab = start_test_on(scene)
  expect text_of(tab, "tilt-note").starts_with("From -15.0° to 45.0°, in tenths.")
  tab.click(call)
  drag(tab, (11.0, 2.0), (-3.0, 2.0))
  tab.click("Park here")
  expect place_of(tab, "Truck") == "2" and text_of(tab, "points") == "3 points"
  expect upshots(tab) == ["Right, and an arc reaches from where you parked."]
  expect readout(tab, "arc-low")[0] == "30.0°"
  expect readout(tab, "arc-low").last() == "A gust can put it on the fuselage."
  tab.click("Leave the test")
  expect place_of(tab, "Truck") == "16"
}

test "a container on the fire blocks both arcs from everywhere, and the call says so" {
  tab = open_tab("/")
  drag(tab, (38.0, 1.0), (60.0, 1.0))
  for id in ["arc-low", "arc-high"] {
    expect readout(tab, id) == ["Blocked", "The container is in the way."]
  }

  expect readout(tab, "parking") == ["It can't be reached from anywhere on this ground."]
  for label in ["Test me", call] { tab.click(label) }
  expect upshots(tab) == ["Right, and there's nowhere to park that would do."]
  expect text_of(tab, "points") == "3 points"
}

test "with nowhere to park, each call scores 3 at once" {
  set_time_limit(120s)
  tab = start_test_on(sample(15, obstacles: [Obstacle { kind: :container, at: 60 }]))
  for number in 1..=5 {
    tab.click(call)
    expect text_of(tab, "points") == "3 points"
    tab.click(if number < 5 { "Next question" } else { "See the score" })
  }

  expect score(tab) == ["15 out of 15", "128 s of water left"]
}

test "a drag of the truck can be called off, and ends when it's parked" {
  tab = start_test_on(lesson(:upwind))
  tab.click(call)
  pull(tab, (7.0, 2.0), (17.0, 2.0))
  expect place_of(tab, "Truck") == "22"
  tab.press("escape")
  tab.pointer_up()
  expect place_of(tab, "Truck") == "12" and tab.count(css(".movable")) == 1

  pull(tab, (7.0, 2.0), (17.0, 2.0))
  tab.press_in("Park here", "enter")
  point_at(tab, 25.0, 2.0)
  tab.pointer_up()
  expect place_of(tab, "Truck") == "22"
  for label in ["Next question", call] { tab.click(label) }
  point_at(tab, 30.0, 2.0)
  expect place_of(tab, "Truck") == "12"
}

fn press_all(tab: BrowserTab, keys: Str) {
  for key in keys.words() { tab.press(key) }
}

test "the keyboard alone takes a test, and the focus follows each step" {
  set_time_limit(120s)
  tab = open_tab("/")
  tab.press_in("Gusts", "tab")
  tab.press("enter")
  expect tab.is_focused(css("#question h2"))
  press_all(tab, "tab 1 8 down down down enter")
  expect tab.texts(css("#tries li")) == ["Shot at 17.7°: Hit."] and tab.is_focused(css("#points"))

  press_all(tab, "tab enter")
  expect question(tab)[0] == "Question 2 of 5" and tab.is_focused(css("#question h2"))
  press_all(tab, "tab tab tab tab enter")
  expect tab.is_focused("Truck")
  press_all(tab, "shift+right shift+right tab enter")
  expect text_of(tab, "points") == "3 points" and tab.is_focused(css("#points"))

  for _ in 3..=5 { press_all(tab, "tab enter tab enter enter enter") }
  press_all(tab, "tab enter")
  expect score(tab)[0] == "6 out of 15" and tab.is_focused(css("#score h2"))
  for _ in 0..3 {
    if not tab.is_focused("Leave the test") { tab.press("tab") }
  }

  tab.press("enter")
  expect tab.is_focused("Test me")
}

test "on a phone a test fits, each question starts in view, and a finger parks the truck" {
  set_time_limit(120s)
  tab = open_on_phone(390, 800)
  for label in ["Test me", call] { tab.tap(label) }
  tab.scroll_by(css("#stage"), 400.0, 0.0)
  for label in ["Next question", call] {
    expect not tab.overflows_horizontally(css("html"))
    tab.tap(label)
    wait(1s)
    crosshair = tab.bounding_box(css(".crosshair"))
    expect 0.0 < crosshair.x < 390.0 - crosshair.width
  }

  tab.finger_down(css("#ground"), 100.0, -20.0)
  tab.finger_move(css("#ground"), 300.0, -20.0)
  tab.cancel_touch()
  expect place_of(tab, "Truck") == "15"
  tab.finger_down(css("#ground"), 100.0, -20.0)
  tab.finger_move(css("#ground"), 200.0, -20.0)
  tab.finger_up()
  tab.tap("Park here")
  expect text_of(tab, "points") == "3 points" and place_of(tab, "Truck") == "25"
}

test "on a phone the score keeps each speed on one line" {
  set_time_limit(120s)
  var scene = lesson(:headwind)
  scene.truck.tank = 467
  tab = start_test_on(scene)
  tab.resize(390, 800)
  for label in ["Shoot", "See the score"] { tab.click(label) }
  expect tab.texts(css("#score .speed"))
    == ["(5.1 m/s)", "(9.3 m/s)", "(1.0 m/s)", "(13.4 m/s)", "(3.1 m/s)"]

  // A line is about 20 pixels high.
  expect tab.bounding_boxes(css("#score .speed")).all(box => box.height < 25.0)
  expect not tab.overflows_horizontally(css("html"))
}

test "random use of a test never breaks the page" {
  set_time_limit(120s)
  start_test_on(lesson(:upwind)).run_random_steps(40)
}
