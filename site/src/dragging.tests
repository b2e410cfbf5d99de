// Moving the pieces, by mouse, by touch and by the keys.
import test_tabs { css, open_tab, wait }
import ./helpers/acting { drag, point_at, pull }
import ./helpers/reading { drawn, drawn_end, place_of, readout, text_of }
import ./rules/fine { Place }

with test_tabs

test "the truck moves by as much as it's dragged, and the arcs follow" {
  tab = open_tab("/")
  tab.type("Wind", "0")
  drag(tab, (9.0, 2.0), (4.0, 9.0))
  expect tab.texts(css(".tilt")) == ["16.6°", "59.6°"]
  expect drawn(tab, ".branch-high .arc")[0] == Place { x: 10.0, y: 4.0 }
  end = drawn_end(tab, ".branch-high .arc")
  expect end.x.is_near(60.0, 0.02) and end.y.is_near(0.0, 0.02)
}

test "a fuselage that's dragged into the way blocks the low arc" {
  tab = open_tab("/")
  drag(tab, (70.0, 5.0), (50.0, 5.0))
  expect readout(tab, "arc-low") == ["Blocked", "The fuselage is in the way."]
  expect text_of(tab, "verdict") == "Only the high arc reaches"
  expect tab.count(css(".branch-low .arc")) == 0 and tab.count(css(".branch-low .impact")) == 1
}

test "the landing point rests on the fuselage's skin, and snaps back onto the fire" {
  tab = open_tab("/")
  drag(tab, (60.0, 0.0), (70.0, 7.5))
  expect text_of(tab, "aiming") == "Aiming 55.0 m away and 8.2 m up"
  drag(tab, (70.0, 8.2), (61.3, 0.4))
  expect text_of(tab, "aiming") == "Aiming at the fire, 45.0 m away"
}

test "the fire doesn't pick up the landing point in passing" {
  tab = open_tab("/")
  drag(tab, (60.0, 0.0), (52.0, 0.0))
  pull(tab, (60.0, 4.0), (52.0, 4.0))
  point_at(tab, 46.0, 4.0)
  tab.pointer_up()
  expect place_of(tab, "Fire") == "46"
  expect text_of(tab, "aiming") == "Aiming at the ground, 37.0 m away"
}

test "a truck that's dropped on an obstacle is offered nothing" {
  tab = open_tab("/")
  drag(tab, (10.0, 2.0), (35.0, 2.0))
  expect readout(tab, "arc-low")[0] == "No room" and tab.count(css(".arc")) == 0
}

test "Escape puts a piece back, and the rest of that drag does nothing" {
  tab = open_tab("/")
  pull(tab, (10.0, 2.0), (20.0, 2.0))
  expect place_of(tab, "Truck") == "25"
  tab.press("escape")
  point_at(tab, 25.0, 2.0)
  tab.pointer_up()
  expect place_of(tab, "Truck") == "15"
}

test "on a phone a finger drags the truck, and an interrupted touch puts it back" {
  tab = open_tab("/")
  tab.resize(390, 800)
  tab.finger_down(css("#ground"), 100.0, -20.0)
  tab.finger_move(css("#ground"), 0.0, -20.0)
  expect place_of(tab, "Truck") == "5"
  tab.cancel_touch()
  expect place_of(tab, "Truck") == "15"
}

test "a second finger can't take over or end a drag" {
  tab = open_tab("/")
  tab.finger_down(css("#ground"), 100.0, -20.0)
  tab.finger_down(css("#ground"), 700.0, -50.0, finger: 2)
  tab.finger_move(css("#ground"), 900.0, -50.0, finger: 2)
  tab.finger_up(finger: 2)
  tab.finger_move(css("#ground"), 200.0, -20.0)
  tab.finger_up()
  expect place_of(tab, "Truck") == "25" and place_of(tab, "Obstacle 1, fuselage") == "70"
}

test "the arrow keys move a piece, and Shift moves it further" {
  tab = open_tab("/")
  tab.press_in("Truck", "shift+right")
  tab.press_in("Landing point", "left")
  tab.press_in("Landing point", "up")
  expect text_of(tab, "aiming") == "Aiming 39.0 m away and 1.0 m up"
}

test "the keyboard alone can rest the landing point on a skin" {
  tab = open_tab("/")
  expect tab.has_text(css("figcaption"), "W, A, S and D move the crosshair 0.1 m")
  for _ in 0..20 {
    if not tab.is_focused("Landing point") { tab.press("tab") }
  }

  for (key, times) in [("right", 4), ("d", 1), ("shift+up", 1), ("up", 3), ("s", 4)] {
    for _ in 0..times { tab.press(key) }
  }

  expect text_of(tab, "aiming") == "Aiming 49.1 m away and 7.6 m up"
}

test "W, A, S and D move the landing point a tenth each way, and move nothing else" {
  tab = open_tab("/")
  tab.press_in("Truck", "d")
  for key in ["s", "alt+w"] { tab.press_in("Landing point", key) }
  expect tab.is_disabled("Undo")
  for (key, expected) in [
    ("w", "45.0 m away and 0.1"),
    ("a", "44.9 m away and 0.1"),
    ("shift+w", "44.9 m away and 0.2"),
    ("d", "45.0 m away and 0.2"),
    ("s", "45.0 m away and 0.1"),
  ] {
    tab.press_in("Landing point", key)
    expect text_of(tab, "aiming") == "Aiming {expected} m up"
  }
}

test "a drag ends if another tab takes its obstacle away" {
  (tab, other) = (open_tab("/"), open_tab("/"))
  tab.press_in("Truck", "right")
  pull(tab, (38.0, 1.0), (42.0, 1.0))
  other.click("Over the fuselage")
  wait(1s)
  point_at(tab, 45.0, 1.0)
  tab.pointer_up()
  expect tab.count(css(".kind-container")) == 0 and place_of(tab, "Obstacle 1, fuselage") == "52"
  expect tab.is_disabled("Undo")
}
