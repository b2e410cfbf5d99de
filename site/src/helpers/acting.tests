// The page tests' helpers for opening the page and working its controls.
import json
import test_tabs { BrowserTab, css, open_blank_tab, open_tab }
import ../rules/scene { Scene }

// The page hears this as a change from another tab.
pub fn save(tab: BrowserTab, scene: Scene) {
  tab.store(:local, "drill", "\{\"scene\":{json.encode(scene)},\"throws\":[]\}")
}

pub fn open_on(scene: Scene) -> BrowserTab {
  tab = open_tab("/")
  save(tab, scene)
  tab.reload()
  tab
}

pub fn start_test_on(scene: Scene) -> BrowserTab {
  tab = open_on(scene)
  tab.click("Test me")
  tab
}

pub fn open_on_phone(width: Int, height: Int, browser: Str = "tab") -> BrowserTab {
  tab = open_blank_tab(browser: browser)
  tab.add_touch_screen()
  tab.resize(width, height)
  tab.visit("/")
  tab
}

// Sets a field or a slider, and presses Enter, which a field waits for.
pub fn enter(tab: BrowserTab, label: Str, text: Str) {
  tab.type(label, text)
  tab.press("enter")
}

// Points at a place on the training ground, given in meters.
pub fn point_at(tab: BrowserTab, x: F64, y: F64) {
  tab.point_at(css("#ground"), x * 10.0, y * -10.0)
}

// Starts a drag, and leaves the button down.
pub fn pull(tab: BrowserTab, from: (F64, F64), to: (F64, F64)) {
  point_at(tab, from.0, from.1)
  tab.pointer_down()
  point_at(tab, to.0, to.1)
}

pub fn drag(tab: BrowserTab, from: (F64, F64), to: (F64, F64)) {
  pull(tab, from, to)
  tab.pointer_up()
}

pub fn shoot(tab: BrowserTab, tilt: Str) {
  tab.type("Tilt (°)", tilt)
  tab.click("Shoot")
}
