// Helpers for the page tests.
import json
import test_tabs { BrowserTab, css, open_blank_tab, open_tab }
import ./rules/scene { Scene }

// The page hears this as a change from another tab.
pub fn save(tab: BrowserTab, scene: Scene) {
  tab.store(:local, "drill", "\{\"scene\":{json.encode(scene)},\"throws\":[]\}")
}

pub fn open_on(scene: Scene) -> BrowserTab {
  tab = open_tab("/")
  save(tab, scene)
  tab.reload()
  tab
}

pub fn open_on_phone(width: Int, height: Int, browser: Str = "tab") -> BrowserTab {
  tab = open_blank_tab(browser: browser)
  tab.add_touch_screen()
  tab.resize(width, height)
  tab.visit("/")
  tab
}

// A readout's figure, followed by its sentences.
pub fn readout(tab: BrowserTab, id: Str) -> List<Text> { tab.texts(css("#{id} strong, #{id} p")) }

pub fn text_of(tab: BrowserTab, id: Str) -> Text { tab.texts(css("#{id}")).join("|") }

// A number from the one element that matches.
pub fn number_in(tab: BrowserTab, selector: Str, name: Str) -> F64? {
  (try tab.attribute(css(selector), name)).to_float()
}

// The class of the topmost strip on each mark, or "" if there's none.
pub fn painted(tab: BrowserTab, group: Str) -> List<Text> {
  var classes = List<Text>.filled(121, "")
  for n in 1..=tab.count(css("{group} > rect")) {
    strip = "{group} > rect:nth-of-type({n})"
    (some(x), some(width), some(class)) = (
      number_in(tab, strip, "x"),
      number_in(tab, strip, "width"),
      tab.attribute(css(strip), "class"),
    ) else panic("a strip has a place and a class")
    for mark in 0..=120 {
      if x <= F64(mark * 10) <= x + width { classes[mark] = class }
    }
  }

  classes
}

// Points at a place on the training ground, given in meters.
pub fn point_at(tab: BrowserTab, x: F64, y: F64) {
  tab.point_at(css("#ground"), x * 10.0, y * -10.0)
}

// Starts a drag, and leaves the button down.
pub fn pull(tab: BrowserTab, from: (F64, F64), to: (F64, F64)) {
  point_at(tab, from.0, from.1)
  tab.pointer_down()
  point_at(tab, to.0, to.1)
}

pub fn drag(tab: BrowserTab, from: (F64, F64), to: (F64, F64)) {
  pull(tab, from, to)
  tab.pointer_up()
}

pub fn place_of(tab: BrowserTab, piece: Str) -> Text? {
  tab.attribute(css("[aria-label='{piece}']"), "aria-valuenow")
}

// A question's number, wind, distance and water, or nothing if none is on show.
pub fn question(tab: BrowserTab) -> List<Text> { tab.texts(css("#question > *")) }

// What's said of each of the question's tries.
pub fn upshots(tab: BrowserTab) -> List<Text> { tab.texts(css("#tries b")) }

// How many times the page explains a hit on a point that no arc reaches.
pub fn times_close_enough(tab: BrowserTab) -> Int {
  sentence = "Close enough for a hit, though no arc reaches the exact point."
  tab.screen().split_text(sentence).list().size - 1
}

pub fn shoot(tab: BrowserTab, tilt: Str) {
  tab.type("Tilt (°)", tilt)
  tab.click("Shoot")
}
