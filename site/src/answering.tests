// Answering a test's questions. The figures are the ticket's.
import test_tabs { BrowserTab, css, open_tab }
import ./reading { open_on, question, readout, shoot, text_of, upshots }
import ./rules/samples { lesson, sample }
import ./rules/scene { Scene }

with test_tabs

fn start_on(scene: Scene) -> BrowserTab {
  tab = open_on(scene)
  tab.click("Test me")
  tab
}

fn nozzle_turn(tab: BrowserTab) -> Text? {
  (try tab.attribute(css(".nozzle"), "transform")).cut_last(' ').1
}

test "two misses and a hit score 1, and then the traces and the answers are on show" {
  tab = open_tab("/")
  tab.click("Test me")
  tab.click("Shoot")
  shoot(tab, "12")
  expect tab.count(css(".shot")) == 2 and tab.count(css(".stream, .verdict, .readouts")) == 0
  shoot(tab, "18")
  expect upshots(tab) == ["Stopped by the container.", "5.0 m short.", "Hit."]
  expect text_of(tab, "points") == "1 point" and question(tab)[3] == "98 s of water left"
  expect tab.count(css(".shot")) == 3 and tab.texts(css(".tilt")) == ["17.7°", "49.2°"]
  expect text_of(tab, "verdict") == "Both arcs reach" and readout(tab, "reach")[0] == "50.5 m"
  expect tab.count(css(".band")) == 2 and tab.count(css(".readouts button, #water, .movable")) == 0

  tab.click("Next question")
  expect question(tab)[..2] == ["Question 2 of 5", "18 kt headwind (9.3 m/s)"]
  expect tab.count(css(".shot, .stream, .verdict, .readouts")) == 0 and upshots(tab).is_empty()
  expect tab.value("Tilt (°)").to_float() == 0.0 and nozzle_turn(tab) == "rotate(0)"
}

test "a trace runs from the nozzle to where the water stops" {
  tab = start_on(lesson(:headwind))
  shoot(tab, "12")
  points = tab.attribute(css(".shot polyline"), "points") else ""
  expect points.starts_with("150,-40 ") and points.ends_with(",0")
  expect (points.cut_last(' ').1?.cut(',').0.to_float() else 0.0).is_near(550.0, 1.0)
}

test "a tilt that's past a limit or isn't in tenths costs nothing" {
  tab = start_on(lesson(:cooling))
  for tilt in ["70.1", "-15.1", "60.05", ""] { shoot(tab, tilt) }
  expect upshots(tab).is_empty() and question(tab)[3] == "128 s of water left"
  for tilt in ["60", "62", "64"] { shoot(tab, tilt) }
  expect upshots(tab) == ["Missed by 3.8 m.", "Stopped by the fuselage.", "Hit."]
}

test "the field and the slider both turn the nozzle, and follow each other" {
  tab = start_on(lesson(:headwind))
  tab.type("Tilt (°)", "-12.5")
  expect nozzle_turn(tab) == "rotate(12.5)" and tab.value("Tilt") == "-125"
  tab.type("Tilt", "177")
  expect nozzle_turn(tab) == "rotate(-17.7)" and tab.value("Tilt (°)") == "17.7"
  tab.click("Shoot")
  expect tab.texts(css("#tries li")) == ["Shot at 17.7°: Hit."]
}

test "a truck that faces left has its winds reckoned from its own side" {
  tab = start_on(sample(110, wind: -30))
  shoot(tab, "9.5")
  expect upshots(tab) == ["Hit."] and question(tab)[1] == "30 kt tailwind (15.4 m/s)"
  tab.click("Next question")
  expect question(tab)[1] == "22 kt tailwind (11.3 m/s)"
}

fn score(tab: BrowserTab) -> List<Text> { tab.texts(css("#score h2, #score hgroup p")) }

fn score_rows(tab: BrowserTab) -> List<Text> {
  tab.texts(css("#score tbody td")).chunks(4).map(cells => cells.join(" | "))
}

test "the test is over once there's too little water for a shot" {
  var scene = lesson(:headwind)
  scene.truck.tank = 1399
  tab = start_on(scene)
  expect question(tab)[3] == "29 s of water left" and tab.is_visible("Shoot")
  for tilt in ["10", "12"] { shoot(tab, tilt) }
  expect text_of(tab, "points") == "0 points" and not tab.is_visible("Shoot")
  expect tab.is_visible("There's too little water for another shot, so this question is the last.")

  tab.click("See the score")
  expect score(tab) == ["0 out of 15", "9 s of water left"]
  expect score_rows(tab) == [
    "1 | 10 kt headwind (5.1 m/s) | 2 | 0",
    "2 | 18 kt headwind (9.3 m/s) | 0 | 0",
    "3 | 2 kt headwind (1.0 m/s) | 0 | 0",
    "4 | 26 kt headwind (13.4 m/s) | 0 | 0",
    "5 | 6 kt tailwind (3.1 m/s) | 0 | 0",
  ]

  tab.click("Leave the test")
  expect readout(tab, "water")[0] == "29 s" and text_of(tab, "verdict") == "Both arcs reach"
}
