// What sets a slider, and what leaves it alone.
import test_tabs { BrowserTab, css, open_tab, wait }
import ./helpers/acting { open_on_phone }
import ./helpers/reading { question, readout, text_of }

with test_tabs

const drill_sliders: List<Text> = ["Wind", "Gusts", "Nozzle speed", "Drag"]

// Puts a finger on the slider, that share of the way along, and returns how many pixels that is.
fn touch(tab: BrowserTab, slider: Str, share: F64) -> F64 {
  x = tab.bounding_box(slider).width * share
  tab.finger_down(slider, x, 8.0)
  x
}

fn expect_first_drill(tab: BrowserTab) {
  expect ["speed", "drag", "wind", "gusts"].map(id => text_of(tab, id))
    == ["34.0 m/s", "1.30% a meter", "10 kt headwind (5.1 m/s)", "± 4 kt"]
  expect readout(tab, "reach")[0] == "50.5 m" and tab.is_disabled("Undo")
}

test "a swipe up from a slider scrolls the page and changes nothing, but a tap sets it" {
  set_time_limit(120s)
  tab = open_on_phone(390, 844)
  for slider in drill_sliders {
    x = touch(tab, slider, 0.8)
    top = tab.bounding_box(slider).y
    tab.finger_move(slider, x, 8.0 - 150.0)
    tab.finger_up()
    expect tab.bounding_box(slider).y < top
    expect_first_drill(tab)
  }

  tab.reload()
  expect_first_drill(tab)
  _ = touch(tab, "Wind", 0.8)
  tab.finger_up()
  tab.reload()
  expect text_of(tab, "wind") == "25 kt tailwind (12.9 m/s)"
}

// All that the page shows and has saved, and where its sliders' thumbs are.
fn appearance(tab: BrowserTab, sliders: [Text]) -> (Text, Text?, List<Text>) {
  expect tab.count(css("input[type=range]")) == sliders.size
  (tab.screen(), tab.stored(:local, "drill"), sliders.map(slider => tab.value(slider)))
}

test "wherever a scroll starts and whichever way it goes, the page is left as it was" {
  set_time_limit(120s)
  tab = open_on_phone(390, 844)
  is_testing = each(false, true)
  sliders: List<Text> = if is_testing { ["Tilt"] } else { drill_sliders }
  if is_testing {
    tab.tap("Test me")
    tab.type("Tilt (°)", "12.5")
  }

  for slider in sliders {
    before = appearance(tab, sliders)
    for (share, across, down) in [(0.9, 0.0, -150.0), (0.1, 60.0, 120.0), (0.6, -50.0, -60.0)] {
      x = touch(tab, slider, share)
      tab.finger_move(slider, x + across, 8.0 + down)
      tab.finger_up()
      expect appearance(tab, sliders) == before
    }

    // The slider still works afterward.
    x = touch(tab, slider, 0.5)
    tab.finger_move(slider, x * 1.6, 8.0)
    tab.finger_up()
    expect appearance(tab, sliders) != before
  }
}

// A test's page doesn't glide on after a swipe, so here another finger keeps it scrolling.
test "a touch that lands on a slider while the page is scrolling leaves it alone" {
  tab = open_on_phone(390, 844)
  tab.finger_down(css("figcaption"), 100.0, 30.0, finger: 2)
  tab.finger_move(css("figcaption"), 100.0, -70.0, finger: 2)
  _ = touch(tab, "Wind", 0.8)
  tab.finger_up()
  tab.finger_up(finger: 2)
  expect_first_drill(tab)
}

test "however a touch on a slider ends, what's shown is what's saved" {
  set_time_limit(120s)
  tab = open_tab("/")
  tab.resize(each(390, 1280), 1500)
  for slider in drill_sliders {
    // On a phone this slider scrolls to where the last one was, so a quick touch is a second tap.
    wait(1s)
    (before, thumb) = (appearance(tab, drill_sliders), tab.value(slider))
    for is_interrupted in [true, false] {
      x = touch(tab, slider, 0.3)
      tab.finger_move(slider, x * 3.0, 8.0)
      expect tab.value(slider) != thumb and text_of(tab, "wind").contains("tailwind")
      if is_interrupted { tab.cancel_touch() } else { tab.finger_up() }
      expect (tab.value(slider) == thumb) == is_interrupted
      expect (appearance(tab, drill_sliders) == before) == is_interrupted
    }
  }

  shown = (drill_sliders.map(slider => tab.value(slider)), readout(tab, "arc-high"))
  tab.reload()
  expect (drill_sliders.map(slider => tab.value(slider)), readout(tab, "arc-high")) == shown
}

fn point_along(tab: BrowserTab, slider: Str, share: F64) {
  tab.point_at(slider, tab.bounding_box(slider).width * share, 8.0)
}

test "a slide that ends where it began sets the wind, though Ctrl+Z came in the middle of it" {
  tab = open_tab("/")
  point_along(tab, "Wind", 0.38)
  tab.pointer_down()
  point_along(tab, "Wind", 0.5)
  tab.pointer_up()

  tab.pointer_down()
  point_along(tab, "Wind", 0.6)
  expect text_of(tab, "wind") == "8 kt tailwind (4.1 m/s)"
  tab.press("ctrl+z")
  point_along(tab, "Wind", 0.5)
  tab.pointer_up()
  expect text_of(tab, "wind") == "Still air"
  tab.click("Test me")
  expect question(tab)[..2] == ["Question 1 of 5", "Still air"]
  tab.reload()
  expect text_of(tab, "wind") == "Still air"
}

test "a slide is saved after an interrupted touch and a lesson" {
  tab = open_on_phone(390, 844)
  x = touch(tab, "Wind", 0.38)
  tab.finger_move("Wind", x + 100.0, 8.0)
  tab.cancel_touch()
  tab.tap("Over the fuselage")
  _ = touch(tab, "Wind", 0.5)
  tab.finger_move("Wind", x, 8.0)
  tab.finger_up()
  expect text_of(tab, "wind") == "10 kt headwind (5.1 m/s)"
  tab.reload()
  expect text_of(tab, "wind") == "10 kt headwind (5.1 m/s)"
}

// What can happen to the drill while a slider is held.
type Meddling = nothing | undo | redo | other_tab

fn meddle(meddling: Meddling, tab: BrowserTab, other: BrowserTab) {
  match meddling {
    :nothing => {}
    :undo => tab.press("ctrl+z")
    :redo => tab.press("ctrl+shift+z")
    :other_tab => other.press_in("Gusts", "end")
  }

  wait(0.1s)
}

// The other tab shows only what has been saved.
fn expect_gusts_saved(tab: BrowserTab, other: BrowserTab, knots: Int) {
  wait(0.1s)
  for it in [tab, other] {
    expect (it.value("Gusts"), text_of(it, "gusts")) == ("{knots}", "± {knots} kt")
  }
}

test "whatever happens during a slide, the value that it's let go at is shown and saved" {
  set_time_limit(120s)
  (meddling, by_finger) = (each(Meddling.all), each(false, true))
  (tab, other) = (open_tab("/"), open_tab("/"))
  width = tab.bounding_box("Gusts").width

  // It's let go where it was meddled with, where it began, and where Undo would have put it.
  for last in [10, 5, 4] {
    // This starts at 5 kt, with 4 kt to undo to and 6 kt to redo to.
    for knots in [4, 5, 6] { tab.type("Gusts", "{knots}") }
    tab.press("ctrl+z")
    [start, middle, end] = [5, 10, last].map(it => width * F64(it) / 15.0) else panic("has three")
    if by_finger {
      tab.finger_down("Gusts", start, 8.0)
      tab.finger_move("Gusts", middle, 8.0)
      meddle(meddling, tab, other)
      if end != middle { tab.finger_move("Gusts", end, 8.0) }
      tab.finger_up()
    } else {
      tab.point_at("Gusts", start, 8.0)
      tab.pointer_down()
      tab.point_at("Gusts", middle, 8.0)
      meddle(meddling, tab, other)
      if end != middle { tab.point_at("Gusts", end, 100.0) }
      tab.pointer_up()
    }

    expect_gusts_saved(tab, other, last)
    tab.press_in("Gusts", "right")
    expect_gusts_saved(tab, other, last + 1)
  }
}

test "a slider that's taken off the page while it's held leaves nothing unsaved on show" {
  tab = open_tab("/")
  _ = touch(tab, "Nozzle speed", 0.8)
  expect readout(tab, "reach")[0] != "50.5 m"
  tab.press_in("Truck setup", "enter")
  tab.finger_up()
  tab.click("Fit the model")
  expect_first_drill(tab)
}
