// These read the picture back. Its units are tenths of a meter, and up is negative.
import test_tabs { BrowserTab, css, open_tab }
import ./helpers/acting { open_on, shoot }
import ./helpers/reading { band_on_ground, drawn, drawn_end, number_in, readout }
import ./rules/fine { Place }
import ./rules/samples { sample }
import ./rules/units { Meters }

with test_tabs

test "the nozzle points along the first arc, and the windsock points downwind" {
  tab = open_tab("/")
  expect tab.attribute(css(".truck"), "transform") == "translate(150 0) scale(1 1)"
  expect tab.attribute(css(".nozzle"), "transform") == "translate(0 -40) rotate(-17.7)"
  expect tab.attribute(css(".windsock"), "transform")?.ends_with("scale(-1 1)") == true
  tab.type("Wind", "10")
  expect tab.attribute(css(".windsock"), "transform")?.ends_with("scale(1 1)") == true
}

test "obstacles are drawn where the rules have them" {
  tab = open_tab("/")
  expect tab.attribute(css(".kind-fuselage > g"), "transform") == "translate(700 -50) scale(1)"
  for (name, expected) in [("x", 350.0), ("y", -26.0), ("width", 60.0), ("height", 26.0)] {
    expect number_in(tab, ".kind-container .solid", name) == expected
  }
}

test "a band meets the ground as far to each side as its readout says" {
  tab = open_tab("/")

  // There's a corner for each knot, from 4 ahead to 4 behind.
  expect band_on_ground(tab, "high") == [54.6, 55.9, 57.3, 58.7, 60.0, 61.4, 62.7, 64.0, 65.4]
}

test "stronger gusts dim a parking lane without shortening it" {
  tab = open_tab("/")
  tab.click("Over the fuselage")
  tab.type("Gusts", "0")
  expect tab.count(css(".warned")) == 0
  before = tab.bounding_boxes(css(".branch-high .clear")).map(box => (box.x, box.width))
  tab.type("Gusts", "15")
  expect tab.count(css(".branch-high .clear")) == 0
  expect tab.bounding_boxes(css(".branch-high .warned")).map(box => (box.x, box.width)) == before
}

test "a held stream isn't drawn over an arc's label" {
  tab = open_tab("/")
  for label in ["Cool the skin", "Hold the high arc"] { tab.click(label) }
  tab.type("Wind", "0")
  expect tab.texts(css(".tilt")) == ["56.6°"] and tab.count(css(".held-stream")) == 1
  expect tab.count(css(":is(.tilt, :has(.tilt)) ~ .held-stream")) == 0
}

// SVG paints in order, so the labels have to come last, and stand apart.
fn expect_readable(tab: BrowserTab, labels: List<Text>) {
  expect tab.texts(css("#ground > .label")) == labels
  expect tab.count(css("#ground > .label ~ :not(.label)")) == 0
  expect_apart(tab)
}

fn expect_apart(tab: BrowserTab) {
  [low, high] = tab.bounding_boxes(css(".tilt")) else panic("both arcs should be offered")
  expect not low.overlaps(high)
}

test "nothing is drawn over a label, whatever else is in the picture" {
  tab = open_tab("/")
  for label in ["Hold the high arc", "Spray the low arc"] { tab.click(label) }
  expect_readable(tab, ["17.7°", "49.2°"])
  tab.click("Test me")
  for tilt in ["12", "12.5", "18"] { shoot(tab, tilt) }
  expect_readable(tab, ["1", "2", "3", "17.7°", "49.2°"])
}

// Each is near the limit of the stream's reach, where the arcs are flat in a headwind, or else
// tall.
test "two arcs that are close together don't hide each other's label" {
  var scene = sample(0)
  (scene.weather.wind, scene.layout.aim.x) =
    each((-40, Meters.units(254)), (-10, Meters.units(504)))
  tab = open_on(scene)
  for width in [390, 1280] {
    tab.resize(width, 800)
    expect_apart(tab)
  }
}

test "the tape runs from the nozzle to the longest throw, and on to the one in still air" {
  tab = open_tab("/")
  expect tab.attribute(css(".tape"), "d") == "M150 20H655m0-6v12"
  expect tab.attribute(css(".still"), "d") == "M655 20H765m0-6v12"
}

test "with both arcs out of range, the longest throw's stream is drawn, until a test starts" {
  tab = open_tab("/")
  expect tab.count(css(".best-try")) == 0
  tab.type("Wind", "-20")
  expect ["arc-low", "arc-high", "reach"].map(id => readout(tab, id)[0])
    == ["Out of range", "Out of range", "40.6 m"]
  expect drawn(tab, ".best-try")[0] == Place { x: 15.0, y: 4.0 }
  end = drawn_end(tab, ".best-try")
  expect end.x.round_to(1) == 55.6 and end.y == 0.0
  tab.click("Test me")
  expect tab.count(css(".best-try")) == 0
}
