// Spraying an arc at the fire, and what ends a spray.
import test_tabs { BrowserTab, css, open_tab, wait }
import ./helpers/acting { drag, enter, pull }
import ./helpers/reading { readout, text_of }

with test_tabs

fn open_slow_tab() -> BrowserTab {
  tab = open_tab("/")
  tab.set_frame_rate(10)
  tab
}

test "without gusts the fire is out in eight seconds, and any change lights it again" {
  tab = open_slow_tab()
  tab.type("Gusts", "0")
  tab.click("Spray the low arc")
  wait(3s)
  expect text_of(tab, "attack") == "Spraying, with 125 s left." and tab.count(css(".jet")) == 1
  wait(7s)
  expect text_of(tab, "attack") == "Fire out after 8 s and 374 L."
  expect tab.count(css(".flames")) == 0 and tab.count(css(".jet")) == 0
  tab.press_in("Truck", "right")
  expect tab.count(css(".flames")) == 1
}

test "in gusts the high arc takes longer than the low one" {
  tab = open_slow_tab()
  tab.click("Spray the low arc")
  wait(12s)
  expect text_of(tab, "attack").starts_with("Fire out")
  tab.click("Spray the high arc")
  wait(12.5s)
  tab.click("Stop the high arc")
  expect text_of(tab, "attack").starts_with("Stopped after 12 s")
}

test "water that misses the fire only empties the tank" {
  tab = open_slow_tab()
  tab.click("Truck setup")
  tab.type(css("#tank"), "500")
  tab.press_in("Landing point", "shift+left")
  tab.click("Spray the low arc")
  wait(12s)
  expect text_of(tab, "attack") == "Tank empty after 10 s and 500 L."
}

test "a tank that's empty or nearly so still has its arcs, and sprays all that it holds" {
  tab = open_slow_tab()
  tab.click("Truck setup")
  for (liters, seconds) in [(0, 0), (46, 0), (47, 1)] {
    enter(tab, "Water in the tank (L)", "{liters}")
    expect readout(tab, "water")[0] == "{seconds} s" and tab.is_disabled("Test me")
    expect text_of(tab, "verdict") == "Both arcs reach"
    tab.click("Spray the low arc")
    wait(2s)
    expect text_of(tab, "attack") == "Tank empty after {seconds} s and {liters} L."
  }
}

test "the nozzle closes when its arc is no longer offered" {
  tab = open_slow_tab()
  tab.click("Spray the low arc")
  wait(1s)
  tab.type("Wind", "-25")
  wait(1s)
  expect_no_spray(tab)
  expect not tab.is_visible("Spray the low arc")
}

fn expect_no_spray(tab: BrowserTab) {
  expect tab.count(css(".jet")) == 0 and tab.count(css("#attack")) == 0
  expect tab.attribute(css(".flames"), "transform") == "scale(1)"
  expect not tab.is_visible("Stop the low arc") and not tab.is_visible("Stop the high arc")
}

test "a new lesson's fire doesn't keep the hits that the last one took" {
  tab = open_slow_tab()
  tab.type("Gusts", "0")
  tab.click("Spray the high arc")
  wait(7s)
  tab.click("Over the fuselage")
  wait(2s)
  expect_no_spray(tab)

  tab.type("Gusts", "0")
  tab.click("Spray the high arc")
  wait(4s)
  tab.click("Truck setup")
  wait(3.5s)
  expect text_of(tab, "attack").starts_with("Spraying")
  wait(1s)
  expect text_of(tab, "attack") == "Fire out after 8 s and 374 L."
}

// Everything that drill.stet can be asked to do. A drag or a slide is left half done.
type Change =
  | lesson
  | dragging
  | sliding
  | nudge
  | entry
  | add_throw
  | remove_throw
  | undo
  | redo
  | other_tab

fn make(change: Change, tab: BrowserTab) {
  match change {
    :lesson => tab.click("Over the fuselage")
    :dragging => pull(tab, (38.0, 1.0), (40.0, 1.0))
    :sliding => tab.finger_down("Gusts", 20.0, 8.0)
    :nudge => tab.press_in("Fire", "left")
    :entry => {
      tab.click("Truck setup")
      enter(tab, "Water in the tank (L)", "5000")
      tab.click("Fit the model")
    }
    :add_throw => {
      tab.type("Throw's tilt (°)", "20")
      tab.type("Its distance (m)", "50")
      tab.click("Add throw")
    }
    :remove_throw => tab.click("Remove throw 1")
    :undo => tab.click("Undo")
    :redo => tab.click("Redo")
    :other_tab => open_tab("/", browser: change.name).press_in("Truck", "left")
  }
}

test "every change takes away a spray or its result, and calling it off brings neither back" {
  set_time_limit(120s)
  is_stopped = each(false, true)
  for change in Change.all {
    tab = open_tab("/", browser: change.name)
    tab.set_frame_rate(10)
    tab.resize(1280, 1500)

    // This leaves a step to undo and a step to redo.
    for key in ["right", "right", "ctrl+z"] { tab.press_in("Truck", key) }
    tab.click("Spray the high arc")
    wait(1s)
    if is_stopped { tab.click("Stop the high arc") }
    expect tab.count(css("#attack")) == 1
    expect tab.attribute(css(".flames"), "transform") != "scale(1)"

    make(change, tab)
    wait(0.5s)
    expect_no_spray(tab)
    if change == :sliding { tab.cancel_touch() } else { tab.press("escape") }
    expect_no_spray(tab)
    tab.close()
  }
}

test "a spray that's begun in the middle of a drag ends when the piece is put back" {
  tab = open_slow_tab()
  pull(tab, (38.0, 1.0), (40.0, 1.0))
  tab.press_in("Spray the high arc", "enter")
  wait(1s)
  expect tab.count(css(".jet")) == 1
  tab.press("escape")
  expect_no_spray(tab)
}

test "whatever leaves the drill as it is leaves a spray running" {
  tab = open_slow_tab()
  tab.click("Spray the high arc")
  for label in ["Obstacles", "Into the wind", "Truck setup"] { tab.click(label) }
  for text in ["lots", "6000"] { enter(tab, "Water in the tank (L)", text) }
  drag(tab, (10.0, 2.0), (10.1, 2.0))
  for key in ["up", "escape", "ctrl+z"] { tab.press_in("Truck", key) }
  _ = open_tab("/")
  wait(1s)
  expect text_of(tab, "attack").starts_with("Spraying") and tab.count(css(".jet")) == 1
}
