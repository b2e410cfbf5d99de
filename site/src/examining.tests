// What a test hides, and how it leaves the drill alone.
import test_tabs { BrowserTab, css, open_tab, wait }
import ./helpers/acting { drag, enter, open_on, point_at, pull, shoot }
import ./helpers/reading { place_of, question, text_of }
import ./rules/flight { Model }
import ./rules/parking { parked_at }
import ./rules/samples { lesson }

with test_tabs

// Everything on the page that draws or tells an answer, or leads to one.
const answers = ".stream .tilt .lanes .reach .legend .verdict .readouts [role=tab] #chart"

test "an open question has its number, wind, distance and water, and none of the answers" {
  tab = open_tab("/")
  for selector in answers.words() { expect tab.count(css(selector)) > 0 }
  for figure in ["17.7", "49.2", "50.5"] { expect tab.has_text(css("body"), figure) }

  tab.click("Test me")
  expect question(tab) == [
    "Question 1 of 5",
    "10 kt headwind (5.1 m/s)",
    "Aiming at the fire, 45.0 m away",
    "128 s of water left",
  ]
  for selector in answers.words() { expect tab.count(css(selector)) == 0 }
  for figure in ["17.7", "49.2", "50.5"] { expect not tab.has_text(css("body"), figure) }
}

// The words on the page, how many elements and classes it has, and where the nozzle points.
fn appearance(tab: BrowserTab) -> (Text, List<Int>, Text?) {
  counts = ["body *", "[class]", ".missed"].map(selector => tab.count(css(selector)))
  (tab.screen(), counts, tab.attribute(css(".nozzle"), "transform"))
}

// The model isn't shown in a test, and these three make both arcs reach, one, or none anywhere.
test "questions that differ only in their answers look the same" {
  set_time_limit(120s)
  var scene = lesson(:headwind), before = Set<Text>(), during = List<(Text, List<Int>, Text?)>()
  for (speed, drag) in [(34.0, 0.013), (45.0, 0.002), (15.0, 0.05)] {
    scene.model = Model { speed, drag }
    tab = open_on(scene)
    before.add(text_of(tab, "verdict"))
    tab.click("Test me")
    during.push(appearance(tab))
    tab.close()
  }

  expect before.size == 3 and during.all(it => it == during[0])
}

test "until the truck is parked, no mark looks better or worse than another" {
  set_time_limit(120s)
  tab = open_on(lesson(:upwind))
  for label in ["Test me", "Can't reach from here"] { tab.click(label) }
  (_, counts, turn) = appearance(tab)

  // These are a workable mark, and one on the fence.
  for (from, to, mark) in [(7.0, 95.0, "100"), (105.0, 30.0, "25")] {
    drag(tab, (from, 2.0), (to, 2.0))
    expect place_of(tab, "Truck") == mark and tab.count(css(".crowded")) == 0
    expect appearance(tab).1 == counts and appearance(tab).2 == turn
  }

  tab.click("Park here")
  expect tab.count(css(".crowded")) == 1
}

test "a test can't start with too little water or no room, and the page says why" {
  var scene = lesson(:headwind)
  scene.truck.tank = 466
  tab = open_on(scene)
  expect tab.is_disabled("Test me")
  expect text_of(tab, "test-note") == "A test needs at least 10 s of water in the tank."
  tab.click("Truck setup")
  enter(tab, "Water in the tank (L)", "467")
  tab.click("Test me")
  expect question(tab)[3] == "10 s of water left"
  tab.click("Leave the test")
  expect tab.value(css("#tank")) == "467"

  crowded = open_on(parked_at(lesson(:headwind), 38))
  expect crowded.is_disabled("Test me")
  expect text_of(crowded, "test-note")
    == "A test needs room for the truck. Move it off the fire or the obstacle."
}

test "a test ends a spray, holds every piece still, and gives back the steps to undo and redo" {
  set_time_limit(120s)
  tab = open_tab("/")
  tab.set_frame_rate(10)
  tab.type("Gusts", "0")
  for key in ["right", "ctrl+z"] { tab.press_in("Truck", key) }
  saved = tab.stored(:local, "drill")
  tab.click("Spray the low arc")
  wait(1s)
  expect tab.count(css(".jet")) == 1

  tab.click("Test me")
  expect tab.count(css(".jet")) == 0 and tab.attribute(css(".flames"), "transform") == "scale(1)"
  expect tab.count(css(".movable, svg [tabindex], .lessons, #wind, #gusts")) == 0
  for from in [(70.0, 5.0), (60.0, 0.0), (60.0, 4.0), (10.0, 2.0)] {
    drag(tab, from, (from.0 + 9.0, from.1))
    tab.press("right")
  }

  expect ["Obstacle 1, fuselage", "Landing point", "Fire", "Truck"].map(it => place_of(tab, it))
    == ["70", "60", "60", "15"]
  for key in ["ctrl+shift+z", "ctrl+z"] {
    tab.press(key)
    expect tab.stored(:local, "drill") == saved
  }

  shoot(tab, "18")
  for label in ["Next question", "Can't reach from here"] { tab.click(label) }
  for key in ["shift+right", "shift+right", "ctrl+z"] { tab.press_in("Truck", key) }
  expect place_of(tab, "Truck") == "25" and tab.stored(:local, "drill") == saved

  tab.click("Leave the test")
  expect place_of(tab, "Truck") == "15" and text_of(tab, "wind") == "10 kt headwind (5.1 m/s)"
  expect tab.count(css(".jet, #attack, .shot")) == 0 and tab.is_enabled("Redo")
  tab.click("Undo")
  expect text_of(tab, "gusts") == "± 4 kt" and tab.is_disabled("Undo")
}

test "a test that starts in the middle of a drag calls it off" {
  tab = open_tab("/")
  pull(tab, (10.0, 2.0), (20.0, 2.0))
  tab.press_in("Test me", "enter")
  expect question(tab)[2] == "Aiming at the fire, 45.0 m away"
  tab.press_in("Leave the test", "enter")
  point_at(tab, 22.0, 2.0)
  tab.pointer_up()
  expect place_of(tab, "Truck") == "15" and tab.is_disabled("Undo")
}

test "a drag of the question's truck doesn't go on to move the drill's" {
  tab = open_on(lesson(:upwind))
  for label in ["Test me", "Can't reach from here"] { tab.click(label) }
  pull(tab, (7.0, 2.0), (17.0, 2.0))
  tab.press_in("Leave the test", "enter")
  point_at(tab, 22.0, 2.0)
  tab.pointer_up()
  expect place_of(tab, "Truck") == "12" and tab.is_disabled("Undo")
}

test "a reload or a change in another tab ends a test, but a test in another tab doesn't" {
  (tab, other) = (open_tab("/"), open_tab("/"))
  tab.click("Test me")
  other.click("Test me")
  other.reload()
  wait(1s)
  expect question(other).is_empty() and question(tab)[0] == "Question 1 of 5"

  other.type("Wind", "7")
  wait(1s)
  expect question(tab).is_empty() and text_of(tab, "wind") == "7 kt tailwind (3.6 m/s)"
  expect tab.is_visible("The drill was changed in another tab, which ended the test.")
  tab.press_in("Truck", "right")
  tab.click("Test me")
  expect question(tab)[1..3] == ["7 kt tailwind (3.6 m/s)", "Aiming at the fire, 44.0 m away"]
}
