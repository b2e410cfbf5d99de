// The instructor's tabs for the truck and the obstacles.
import test_tabs { css, open_tab }
import ./helpers/acting { enter }
import ./helpers/reading { drawn, number_in, place_of, readout, text_of }
import ./rules/fine { Place }

with test_tabs

test "the water time follows the tank and the flow, and is rounded down" {
  tab = open_tab("/")
  tab.click("Truck setup")
  enter(tab, "Flow (L/min)", "3000")
  expect readout(tab, "water")[0] == "120 s"
  enter(tab, "Water in the tank (L)", "5999")
  expect readout(tab, "water")[0] == "119 s"
}

test "a flow that makes no sense changes nothing" {
  tab = open_tab("/")
  tab.click("Truck setup")
  for text in ["0", "", "lots", "-5"] {
    enter(tab, "Flow (L/min)", text)
    expect readout(tab, "water")[0] == "128 s"
  }
}

test "tighter tilt limits withdraw the arcs, and the parking with them" {
  tab = open_tab("/")
  expect readout(tab, "parking") == ["25–50 m to its left.", "50–60 m to its right."]
  tab.click("Truck setup")
  enter(tab, "Highest tilt (°)", "45")
  expect readout(tab, "arc-high") == ["Too steep", "It needs 49.2°, and the nozzle stops at 45.0°."]

  // At 45° the stream goes over 47 m, which leaves the high arc only the marks from 10 to 12.
  expect number_in(tab, ".branch-high .clear", "x") == 95.0
  expect number_in(tab, ".branch-high .clear", "width") == 30.0
  expect number_in(tab, ".branch-low .clear", "width") == 260.0

  enter(tab, "Highest tilt (°)", "0")
  enter(tab, "Lowest tilt (°)", "0")
  expect readout(tab, "parking") == ["It can't be reached from anywhere on this ground."]
}

test "the stream starts at the nozzle's height" {
  tab = open_tab("/")
  tab.click("Truck setup")
  enter(tab, "Nozzle height (m)", "12.5")
  expect drawn(tab, ".branch-low .arc")[0] == Place { x: 15.0, y: 12.5 }
}

test "new obstacles stand apart in the stream's way, and all can be removed" {
  tab = open_tab("/")
  tab.click("Obstacles")
  tab.click("Remove obstacle 2")
  tab.click("Add a drill tower")
  tab.click("Add a drill tower")
  expect place_of(tab, "Obstacle 2, drill tower") == "37"
  expect tab.texts(css("#obstacles small"))
    == ["8 m tall, at the 70 m mark", "14 m tall, at the 37 m mark", "14 m tall, at the 31 m mark"]
  expect readout(tab, "arc-low") == ["Blocked", "The drill tower is in the way."]
  for _ in 0..3 { tab.click("Remove obstacle 1") }
  expect tab.is_visible("The ground is clear. Add something to throw over.")
  expect text_of(tab, "verdict") == "Both arcs reach"
}

test "every field keeps what's typed in it while the other tabs are visited" {
  set_time_limit(120s)
  topics = ["Fit the model", "Truck setup", "Obstacles"]
  fields = [
    (0, "Throw's tilt (°)", "12.5"),
    (0, "Its tailwind (kt)", "-7"),
    (0, "Its distance (m)", "40.5"),
    (1, "Nozzle height (m)", "5.5"),
    (1, "Lowest tilt (°)", "-9.5"),
    (1, "Highest tilt (°)", "60.5"),
    (1, "Water in the tank (L)", "900"),
    (1, "Flow (L/min)", "800"),
  ]

  tab = open_tab("/")
  for i, topic in topics {
    tab.click(topic)
    expect tab.count(css("input:not([type=range])")) == fields.count(it => it.0 == i)
    for (_, label, text) in fields.filter(it => it.0 == i) { tab.type(label, text) }
  }

  for (i, label, text) in fields {
    tab.click(topics[i])
    expect tab.value(label) == text
  }
}
