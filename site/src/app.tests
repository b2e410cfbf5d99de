// The page's answers, in words and figures. The tilts and distances in the page tests come from a
// separate, finer simulation.
import test_tabs { BrowserTab, css, open_blank_tab, open_tab, wait }
import ./helpers/acting { drag, open_on }
import ./helpers/reading { number_in, place_of, readout, text_of }
import ./rules/flight { Model }
import ./rules/samples { sample }

with test_tabs

// The tilts of the two arcs, the longest throw and the water.
fn figures(tab: BrowserTab) -> List<Text> { tab.texts(css(".readouts strong")) }

test "the example in README.md runs as it's shown" {
  tab = open_tab("/")
  expect text_of(tab, "verdict") == "Both arcs reach"
  expect figures(tab) == ["17.7°", "49.2°", "50.5 m", "128 s"]
  tab.type("Wind", "0")
  expect figures(tab) == ["12.4°", "64.0°", "61.5 m", "128 s"]
  tab.click("Hold the low arc")
  tab.type("Wind", "-20")
  expect text_of(tab, "verdict") == "Unreachable from here" and figures(tab)[2] == "40.6 m"
  expect text_of(tab, "held") == "Held at 12.4°: 9.4 m short."
  tab.click("Drive 5 m to a workable spot")
  expect text_of(tab, "verdict") == "Both arcs reach" and figures(tab)[..2] == ["21.8°", "32.6°"]
}

test "both arcs are drawn from the nozzle to the fire, until a headwind is too strong" {
  tab = open_tab("/")
  expect tab.texts(css("#wind")) == ["10 kt headwind (5.1 m/s)"]
  expect tab.texts(css(".tilt")) == ["17.7°", "49.2°"]
  expect tab.count(css(".band")) == 2
  tab.type("Wind", "-20")
  expect tab.count(css(".arc")) == 0 and tab.count(css(".band")) == 0
}

test "the readouts give each arc, the longest throw and the water" {
  tab = open_tab("/")
  expect text_of(tab, "verdict") == "Both arcs reach"
  expect text_of(tab, "aiming") == "Aiming at the fire, 45.0 m away"
  expect readout(tab, "arc-low")
    == ["17.7°", "Peaks at 8 m.", "In gusts, 2.5 m short to 2.5 m long."]
  expect readout(tab, "arc-high")
    == ["49.2°", "Peaks at 25 m.", "In gusts, 5.4 m short to 5.4 m long."]
  expect readout(tab, "reach") == ["50.5 m", "11.0 m shorter than in still air."]

  // The tank really lasts 128.57 seconds.
  expect readout(tab, "water") == [
    "128 s",
    "From 6,000 L at 2,800 L/min.",
    "The practice fire goes out after 8 s of direct hits.",
  ]
}

test "a truck that's too near has a reason for each arc, and so does one with no room" {
  tab = open_tab("/")
  tab.type("Wind", "0")
  drag(tab, (10.0, 2.0), (47.0, 2.0))
  expect place_of(tab, "Truck") == "52" and text_of(tab, "verdict") == "Unreachable from here"
  expect readout(tab, "arc-low")
    == ["Too close", "It needs -24.5°, and the nozzle stops at -15.0°."]
  expect readout(tab, "arc-high") == ["Too steep", "It needs 86.1°, and the nozzle stops at 70.0°."]
  expect readout(tab, "reach") == ["61.5 m", "The same as in still air."]

  drag(tab, (47.0, 2.0), (35.0, 2.0))
  expect place_of(tab, "Truck") == "40"
  for id in ["arc-low", "arc-high"] {
    expect readout(tab, id) == ["No room", "The truck is parked on the fire or an obstacle."]
  }
}

test "a target that's out of range is labeled in the picture and in words" {
  tab = open_tab("/")
  expect not tab.is_visible("Unreachable")
  tab.type("Wind", "-20")
  expect tab.is_visible("Unreachable")
  expect text_of(tab, "verdict") == "Unreachable from here"
  expect readout(tab, "arc-low") == ["Out of range", "No such arc gets there in this wind."]
}

test "a tailwind lengthens the throw, and takes the high arc past the nozzle's limit" {
  tab = open_tab("/")
  tab.type("Wind", "10")
  expect readout(tab, "reach") == ["73.0 m", "11.5 m longer than in still air."]
  expect readout(tab, "arc-high") == ["Too steep", "It needs 72.5°, and the nozzle stops at 70.0°."]
  expect text_of(tab, "verdict") == "Only the low arc reaches"
  expect tab.count(css(".branch-high .arc")) == 0
}

test "strong gusts bring a warning, and no gusts bring no spread" {
  tab = open_tab("/")
  tab.type("Gusts", "8")
  expect readout(tab, "arc-high").last() == "A gust can put it on the fuselage."
  tab.type("Gusts", "0")
  expect readout(tab, "arc-high") == ["49.2°", "Peaks at 25 m."]
}

test "there's no longest throw when the wind blows all the water back" {
  var scene = sample(15, wind: -40)
  (scene.model, scene.truck.nozzle_height) = (Model { speed: 15.0, drag: 0.05 }, 10)
  tab = open_on(scene)
  expect readout(tab, "reach") == ["None", "The wind blows all the water back behind the nozzle."]
  expect tab.count(css(".tape")) == 0
  expect tab.attribute(css(".still"), "d")?.starts_with("M150 ") == true

  scene.truck.nozzle_height = 4
  expect readout(open_on(scene), "reach")[0] == "1.2 m"
}

test "the shading begins where the longest throw just reaches, and the truck can be sent there" {
  tab = open_tab("/")
  expect number_in(tab, ".workable:first-of-type", "x") == 95.0

  // Into 20 knots the longest throw is 40.6 m, so the first workable mark is at 20 m.
  tab.type("Wind", "-20")
  expect number_in(tab, ".workable:first-of-type", "x") == 195.0
  tab.click("Drive 5 m to a workable spot")
  expect text_of(tab, "aiming") == "Aiming at the fire, 40.0 m away"
  expect text_of(tab, "verdict") == "Both arcs reach"
}

test "on a phone the page fits, and opens with the landing point in view" {
  tab = open_blank_tab()
  tab.resize(390, 800)
  tab.visit("/")
  wait(1s)
  expect not tab.overflows_horizontally(css("html"))
  crosshair = tab.bounding_box("Landing point")
  expect 0.0 < crosshair.x < 390.0 - crosshair.width
}

test "random use never breaks the page" {
  set_time_limit(120s)
  open_tab("/").run_random_steps(60)
}
