// Holding a tilt: its stream, its line and the notes beside that, and all that it leaves alone.
import test_tabs { BrowserTab, css, open_tab, wait }
import ./helpers/acting { drag, enter, open_on, open_on_phone, point_at, pull, save, shoot }
import ./helpers/reading { drawn, drawn_end, painted, readout, text_of, times_close_enough }
import ./rules/fine { Place, cut_inside, depth_in, launch }
import ./rules/obstacles { Obstacle }
import ./rules/samples { lesson, sample }
import ./rules/scene { Scene }
import ./rules/shots
import ./rules/units { Degrees }
import ./wording

with test_tabs

const stream = ".held-stream polyline"

fn line(tab: BrowserTab) -> Text { text_of(tab, "held") }

fn expect_nothing_held(tab: BrowserTab) {
  expect tab.count(css(".held-stream, #held")) == 0 and not tab.is_visible("Let go")
}

test "a held tilt falls short or goes long as the wind changes, until another replaces it" {
  set_time_limit(120s)
  tab = open_tab("/")
  expect_nothing_held(tab)
  enter(tab, "Wind", "0")
  tab.click("Hold the low arc")
  expect line(tab) == "Held at 12.4°: Hit." and tab.is_visible("Let go")
  enter(tab, "Wind", "-10")
  expect line(tab) == "Held at 12.4°: 4.6 m short." and drawn_end(tab, stream).x.is_near(55.4, 0.1)
  expect tab.texts(css(".tilt")) == ["17.7°", "49.2°"] and tab.count(css(".band")) == 2
  enter(tab, "Wind", "-18")
  expect line(tab) == "Held at 12.4°: 8.4 m short." and tab.count(css(".band")) == 0
  expect text_of(tab, "verdict") == "Unreachable from here"
  expect not tab.is_visible("Hold the low arc")
  enter(tab, "Wind", "6")
  expect line(tab) == "Held at 12.4°: 2.6 m long."

  enter(tab, "Wind", "0")
  tab.click("Hold the high arc")
  enter(tab, "Wind", "-10")
  expect line(tab) == "Held at 64.0°: 14.0 m short." and tab.count(css(".held-stream")) == 1
}

test "a held stream follows a drag before it's put down, and goes back with Escape" {
  tab = open_tab("/")
  tab.click("Hold the low arc")
  pull(tab, (10.0, 2.0), (5.0, 2.0))
  expect line(tab) == "Held at 17.7°: 5.0 m short."
    and drawn(tab, stream)[0] == Place { x: 10.0, y: 4.0 }
  point_at(tab, 20.0, 2.0)
  expect line(tab) == "Held at 17.7°: Stopped by the fuselage."
  expect depth_in(Obstacle { kind: :fuselage, at: 70 }, drawn_end(tab, stream)).abs() <= 0.05
  tab.press("escape")
  expect line(tab) == "Held at 17.7°: Hit." and drawn(tab, stream)[0].x == 15.0
}

test "a held tilt lasts through Undo and Redo, but not a lesson or a reload" {
  set_time_limit(120s)
  tab = open_on(lesson(:lob))
  tab.click("Hold the high arc")
  enter(tab, "Wind", "8")
  expect line(tab) == "Held at 63.2°: 10.5 m long."
  tab.click("Undo")
  expect line(tab) == "Held at 63.2°: Hit."
  tab.click("Redo")
  expect line(tab) == "Held at 63.2°: 10.5 m long."

  tab.click("Cool the skin")
  expect_nothing_held(tab)
  tab.click("Hold the high arc")
  enter(tab, "Wind", "0")
  expect line(tab) == "Held at 63.9°: Missed by 6.9 m."
  tab.reload()
  expect_nothing_held(tab)
}

test "picking the lesson that's already set up lets go too" {
  tab = open_tab("/")
  for label in ["Hold the low arc", "Into the wind"] { tab.click(label) }
  expect_nothing_held(tab)
}

test "holding and letting go use no water, save nothing and leave a spray running" {
  tab = open_tab("/")
  tab.set_frame_rate(10)
  tab.click("Spray the low arc")
  for (label, held) in [("Hold the high arc", "Held at 49.2°: Hit."), ("Let go", "")] {
    wait(1s)
    tab.click(label)
    wait(1s)
    expect line(tab) == held and tab.count(css(".held-stream")) == Int(held != "")
    expect tab.is_visible("Stop the low arc") and tab.count(css(".jet")) == 1
    expect readout(tab, "water")[0] == "128 s"
    expect tab.is_disabled("Undo") and tab.stored(:local, "drill") is none
  }

  expect text_of(tab, "attack") == "Spraying, with 124 s left."
}

// The line has to be that of a shot in this scene, and the stream has to start and stop where the
// finer simulation's does.
fn expect_true_of(tab: BrowserTab, scene: Scene, tilt: Degrees) {
  expect line(tab) == wording.held_shot(shots.shoot(scene, tilt))
  trace = cut_inside(launch(scene, F64(tilt)).trace(), scene.layout.obstacles, 0.0)
  expect drawn(tab, stream)[0].distance_to(trace[0]) <= 0.01
  expect drawn_end(tab, stream).distance_to(trace[trace.size - 1]) <= 0.1
}

test "a held stream stays true as the model, the truck and the pieces change, here or elsewhere" {
  set_time_limit(120s)
  var scene = lesson(:headwind)
  tab = open_tab("/")
  tab.click("Hold the high arc")
  enter(tab, "Gusts", "15")
  expect_true_of(tab, scene, 49.2)

  enter(tab, "Nozzle speed", "45")
  scene.model.speed = 45.0
  expect_true_of(tab, scene, 49.2)

  tab.click("Truck setup")
  enter(tab, "Nozzle height (m)", "9")
  scene.truck.nozzle_height = 9
  expect_true_of(tab, scene, 49.2)

  // This puts the truck on the container, and then past the crosshair, where it turns round.
  for (from, mark) in [(10.0, 40), (35.0, 110)] {
    drag(tab, (from, 2.0), (F64(mark - 5), 2.0))
    scene.layout.truck_at = mark
    expect_true_of(tab, scene, 49.2)
  }

  tab.press_in("Landing point", "shift+up")
  scene.layout.aim.y = 5
  expect_true_of(tab, scene, 49.2)

  other = open_tab("/")
  other.click("Get upwind")
  wait(1s)
  scene.weather = lesson(:upwind).weather
  scene.layout = lesson(:upwind).layout
  expect_true_of(tab, scene, 49.2)
  expect_nothing_held(other)
}

test "a held stream follows a slider before it's let go, and goes back if that's interrupted" {
  var scene = lesson(:headwind)
  tab = open_tab("/")
  tab.resize(390, 800)
  tab.click("Hold the low arc")
  tab.finger_down("Wind", 130.0, 8.0)
  tab.finger_move("Wind", 300.0, 8.0)
  scene.weather.wind = tab.value("Wind").to_int() else panic("a slider has a number")
  expect scene.weather.wind > 0
  expect_true_of(tab, scene, 17.7)
  tab.cancel_touch()
  expect line(tab) == "Held at 17.7°: Hit."
}

test "a held tilt outlasts the nozzle's limit, with a note, but isn't offered" {
  tab = open_tab("/")
  for label in ["Hold the high arc", "Truck setup"] { tab.click(label) }
  expect text_of(tab, "held-limit") == ""
  enter(tab, "Highest tilt (°)", "40")
  expect line(tab) == "Held at 49.2°: Hit." and tab.texts(css(".tilt")) == ["17.7°"]
  expect text_of(tab, "held-limit") == "That tilt is past the nozzle's limit of 40.0°."
}

fn answers_on(tab: BrowserTab) -> (List<Text>, List<List<Text>>, List<Text?>, Text?) {
  (
    tab.texts(css(".verdict, .tilt, .readouts, .refusal")),
    [".lanes", ".lanes .branch-low", ".lanes .branch-high"].map(it => painted(tab, it)),
    [".branch-low .arc", ".branch-high .arc"]
      .filter(it => tab.count(css(it)) > 0)
      .map(it => tab.attribute(css(it), "points")),
    tab.stored(:local, "drill"),
  )
}

// In the 15 kt headwind, the held stream hits where no arc is offered.
test "the drill and its answers are the same with a tilt held as without" {
  set_time_limit(120s)
  (tab, plain) = (open_tab("/"), open_tab("/", browser: "plain"))
  for it in [tab, plain] { it.click("Get upwind") }
  for knots in [-14, -15, -22, 5] {
    for it in [tab, plain] { enter(it, "Wind", "{knots}") }
    if knots == -14 { tab.click("Hold the low arc") }
    expect line(tab) != "" and answers_on(tab) == answers_on(plain)
  }
}

test "a held tilt lasts through a test, but is on show only once a question is finished" {
  set_time_limit(120s)
  var scene = lesson(:headwind)
  scene.truck.tank = 1399
  tab = open_on(scene)
  for label in ["Hold the low arc", "Test me"] { tab.click(label) }
  expect_nothing_held(tab)
  shoot(tab, "18")
  expect line(tab) == "Held at 17.7°: Hit." and not tab.is_visible("Hold the low arc")

  for label in ["Next question", "Can't reach from here"] {
    tab.click(label)
    expect_nothing_held(tab)
  }

  tab.press_in("Truck", "shift+right")
  tab.click("Park here")
  (scene.weather.wind, scene.layout.truck_at) = (-18, 20)
  expect_true_of(tab, scene, 17.7)

  tab.click("Next question")
  shoot(tab, "0")
  expect line(tab).ends_with(" m long.")
  tab.click("See the score")
  expect_nothing_held(tab)
  tab.click("Leave the test")
  expect_true_of(tab, lesson(:headwind), 17.7)
}

test "a held stream that hits an unreachable point is said to be close enough" {
  set_time_limit(120s)
  tab = open_on(lesson(:upwind))
  enter(tab, "Wind", "-14")
  tab.click("Hold the low arc")
  expect line(tab) == "Held at 26.6°: Hit." and times_close_enough(tab) == 0
  enter(tab, "Wind", "-15")
  expect line(tab) == "Held at 26.6°: Hit." and text_of(tab, "verdict") == "Unreachable from here"
  expect times_close_enough(tab) == 1
  enter(tab, "Wind", "-22")
  expect line(tab) == "Held at 26.6°: Stopped by the small fuselage."
  expect times_close_enough(tab) == 0
}

test "a hit from past the tilt limit, or from a truck with no room, isn't called close enough" {
  set_time_limit(120s)
  tab = open_on(lesson(:lob))
  for label in ["Hold the high arc", "Truck setup"] { tab.click(label) }
  enter(tab, "Highest tilt (°)", "45")
  expect line(tab) == "Held at 63.2°: Hit." and times_close_enough(tab) == 0
  expect text_of(tab, "held-limit") == "That tilt is past the nozzle's limit of 45.0°."

  crowded = open_tab("/", browser: "crowded")
  crowded.click("Hold the low arc")
  drag(crowded, (38.0, 1.0), (15.0, 1.0))
  expect line(crowded) == "Held at 17.7°: Hit." and times_close_enough(crowded) == 0
  expect crowded.is_visible("The truck has no room here.")
  crowded.click("Undo")
  expect line(crowded) == "Held at 17.7°: Hit."
  expect not crowded.is_visible("The truck has no room here.")
}

test "the same goes for a hit from below the lowest tilt" {
  tab = open_on(sample(45, gust: 4))
  for label in ["Hold the low arc", "Truck setup"] { tab.click(label) }
  enter(tab, "Lowest tilt (°)", "-5")
  expect line(tab) == "Held at -10.8°: Hit."
  expect text_of(tab, "held-limit") == "That tilt is past the nozzle's limit of -5.0°."
  expect text_of(tab, "verdict") == "Unreachable from here" and times_close_enough(tab) == 0
}

// In the 15 kt headwind the held stream is only close enough, and in 22 kt it's stopped.
test "the notes beside the held line give the true reasons, in every mix of them" {
  set_time_limit(120s)
  var scene = lesson(:upwind)
  scene.weather.wind = -14
  tab = open_on(scene)
  tab.click("Hold the low arc")
  for knots in [-14, -15, -22] {
    for (is_past_limit, is_crowded) in [
      (false, false), (true, false), (false, true), (true, true),
    ] {
      scene.weather.wind = knots
      scene.truck.highest_tilt = if is_past_limit { 26.5 } else { 26.6 }
      scene.layout.fire_at = if is_crowded { 8 } else { 58 }
      save(tab, scene)
      wait(1s)

      var notes = List<Text>()
      if is_past_limit { notes.push("That tilt is past the nozzle's limit of 26.5°.") }
      if is_crowded { notes.push("The truck has no room here.") }
      if notes.is_empty() and knots == -15 { notes.push(wording.close_enough) }
      expect tab.texts(css(".holding > span")) == notes
      expect line(tab).ends_with("Hit.") == (knots != -22)
    }
  }
}

test "a finished question says close enough once, whether or not a shot hit as well" {
  set_time_limit(120s)
  tab = open_on(lesson(:upwind))
  enter(tab, "Wind", "-14")
  tab.click("Hold the low arc")
  enter(tab, "Wind", "-15")
  tab.click("Test me")
  for tilt in ["0", "1", each("2", "26.6")] {
    expect times_close_enough(tab) == 0
    shoot(tab, tilt)
  }

  expect line(tab) == "Held at 26.6°: Hit." and times_close_enough(tab) == 1
}

test "the keyboard alone holds and lets go, and keeps its place" {
  tab = open_tab("/")
  tab.press_in("Spray the low arc", "tab")
  tab.press("enter")
  expect line(tab) == "Held at 17.7°: Hit." and tab.is_focused("Hold the low arc")
  for key in ["shift+tab", "shift+tab", "space"] { tab.press(key) }
  expect_nothing_held(tab)
  tab.press("tab")
  expect tab.is_focused("Spray the low arc")
}

test "at 1280 by 800, the picture, the wind slider and the line fit, and holding moves neither" {
  set_time_limit(120s)
  tab = open_on(lesson(:upwind))
  tab.resize(1280, 800)
  enter(tab, "Wind", "-14")
  before = (tab.bounding_box(css("#ground")), tab.bounding_box("Wind"))
  tab.click("Hold the low arc")
  for knots in [-14, -15, -22] {
    enter(tab, "Wind", "{knots}")
    expect (tab.bounding_box(css("#ground")), tab.bounding_box("Wind")) == before
    for box in [before.0, before.1, tab.bounding_box(css(".holding"))] {
      expect box.y >= 0.0 and box.y + box.height <= 800.0
    }
  }
}

test "on a phone a finger holds and lets go, and the longest line fits" {
  set_time_limit(120s)
  tab = open_on_phone(each(320, 390), 800)
  tab.tap("Get upwind")
  enter(tab, "Wind", "-14")
  tab.tap("Hold the low arc")
  enter(tab, "Wind", "-22")
  expect line(tab) == "Held at 26.6°: Stopped by the small fuselage."
  expect not tab.overflows_horizontally(css("html"))
  tab.tap("Let go")
  expect_nothing_held(tab)
}

test "random use with a tilt held never breaks the page" {
  set_time_limit(120s)
  tab = open_tab("/")
  tab.click("Hold the high arc")
  tab.run_random_steps(40)
}
