import test_tabs { BrowserTab, css, open_tab, wait }
import ./reading { text_of }

with test_tabs

fn open_slow_tab() -> BrowserTab {
  tab = open_tab("/")
  tab.set_frame_rate(10)
  tab
}

test "without gusts the fire is out in eight seconds, and any change lights it again" {
  tab = open_slow_tab()
  tab.type("Gusts", "0")
  tab.click("Spray the low arc")
  wait(3s)
  expect text_of(tab, "attack") == "Spraying, with 125 s left." and tab.count(css(".jet")) == 1
  wait(7s)
  expect text_of(tab, "attack") == "Fire out after 8 s and 374 L."
  expect tab.count(css(".flames")) == 0 and tab.count(css(".jet")) == 0
  tab.press_in("Truck", "right")
  expect tab.count(css(".flames")) == 1
}

test "in gusts the high arc takes longer than the low one" {
  tab = open_slow_tab()
  tab.click("Spray the low arc")
  wait(12s)
  expect text_of(tab, "attack").starts_with("Fire out")
  tab.click("Spray the high arc")
  wait(12.5s)
  tab.click("Stop the high arc")
  expect text_of(tab, "attack").starts_with("Stopped after 12 s")
}

test "water that misses the fire only empties the tank" {
  tab = open_slow_tab()
  tab.click("Truck setup")
  tab.type(css("#tank"), "500")
  tab.press_in("Landing point", "shift+left")
  tab.click("Spray the low arc")
  wait(12s)
  expect text_of(tab, "attack") == "Tank empty after 10 s and 500 L."
}

test "the nozzle closes when its arc is no longer offered" {
  tab = open_slow_tab()
  tab.click("Spray the low arc")
  wait(1s)
  tab.type("Wind", "-25")
  wait(1s)
  expect text_of(tab, "attack").starts_with("Stopped") and tab.count(css(".jet")) == 0
  expect not tab.is_visible("Spray the low arc")
}

fn expect_no_spray(tab: BrowserTab) {
  expect tab.count(css(".jet")) == 0 and tab.count(css("#attack")) == 0
  expect tab.attribute(css(".flames"), "transform") == "scale(1)"
  expect not tab.is_visible("Stop the low arc") and not tab.is_visible("Stop the high arc")
}

test "a new lesson's fire doesn't keep the hits that the last one took" {
  tab = open_slow_tab()
  tab.type("Gusts", "0")
  tab.click("Spray the high arc")
  wait(7s)
  tab.click("Over the fuselage")
  wait(2s)
  expect_no_spray(tab)

  tab.type("Gusts", "0")
  tab.click("Spray the high arc")
  wait(4s)
  tab.click("Truck setup")
  wait(3.5s)
  expect text_of(tab, "attack").starts_with("Spraying")
  wait(1s)
  expect text_of(tab, "attack") == "Fire out after 8 s and 374 L."
}
