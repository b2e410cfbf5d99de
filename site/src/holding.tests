// Holding a tilt. The figures are the ticket's.
import test_tabs { BrowserTab, css, open_tab, wait }
import ./reading { open_on, point_at, pull, readout, text_of }
import ./rules/fine { Place, depth_in }
import ./rules/obstacles { Obstacle }
import ./rules/samples { lesson }

with test_tabs

fn line(tab: BrowserTab) -> Text { text_of(tab, "held") }

fn set_wind(tab: BrowserTab, knots: Int) {
  tab.type("Wind", "{knots}")
  tab.press("enter")
}

// The held stream as it's drawn, in meters.
fn drawn(tab: BrowserTab) -> List<Place> {
  points = tab.attribute(css(".held-stream polyline"), "points") else ""
  points.split(' ').list().map(point => {
    (x, y) = point.cut(',')
    (some(along), some(down)) = (x.to_float(), y?.to_float()) else panic("a point has two numbers")
    Place { x: along / 10.0, y: -down / 10.0 }
  })
}

fn drawn_end(tab: BrowserTab) -> Place { drawn(tab).last() else panic("a stream is never empty") }

fn expect_nothing_held(tab: BrowserTab) {
  expect tab.count(css(".held-stream, #held")) == 0 and not tab.is_visible("Let go")
}

test "a held tilt falls short or goes long as the wind changes, until another replaces it" {
  set_time_limit(120s)
  tab = open_tab("/")
  expect_nothing_held(tab)
  set_wind(tab, 0)
  tab.click("Hold the low arc")
  expect line(tab) == "Held at 12.4°: Hit." and tab.is_visible("Let go")
  set_wind(tab, -10)
  expect line(tab) == "Held at 12.4°: 4.6 m short." and drawn_end(tab).x.is_near(55.4, 0.1)
  expect tab.texts(css(".tilt")) == ["17.7°", "49.2°"] and tab.count(css(".band")) == 2
  set_wind(tab, -18)
  expect line(tab) == "Held at 12.4°: 8.4 m short." and tab.count(css(".band")) == 0
  expect text_of(tab, "verdict") == "Unreachable from here"
  expect not tab.is_visible("Hold the low arc")
  set_wind(tab, 6)
  expect line(tab) == "Held at 12.4°: 2.6 m long."

  set_wind(tab, 0)
  tab.click("Hold the high arc")
  set_wind(tab, -10)
  expect line(tab) == "Held at 64.0°: 14.0 m short." and tab.count(css(".held-stream")) == 1
}

test "a held stream follows a drag before it's put down, and goes back with Escape" {
  tab = open_tab("/")
  tab.click("Hold the low arc")
  pull(tab, (10.0, 2.0), (5.0, 2.0))
  expect line(tab) == "Held at 17.7°: 5.0 m short." and drawn(tab)[0] == Place { x: 10.0, y: 4.0 }
  point_at(tab, 20.0, 2.0)
  expect line(tab) == "Held at 17.7°: Stopped by the fuselage."
  expect depth_in(Obstacle { kind: :fuselage, at: 70 }, drawn_end(tab)).abs() <= 0.05
  tab.press("escape")
  expect line(tab) == "Held at 17.7°: Hit." and drawn(tab)[0].x == 15.0
}

test "a held tilt lasts through Undo and Redo, but not a lesson or a reload" {
  set_time_limit(120s)
  tab = open_on(lesson(:lob))
  tab.click("Hold the high arc")
  set_wind(tab, 8)
  expect line(tab) == "Held at 63.2°: 10.5 m long."
  tab.click("Undo")
  expect line(tab) == "Held at 63.2°: Hit."
  tab.click("Redo")
  expect line(tab) == "Held at 63.2°: 10.5 m long."

  tab.click("Cool the skin")
  expect_nothing_held(tab)
  tab.click("Hold the high arc")
  set_wind(tab, 0)
  expect line(tab) == "Held at 63.9°: Missed by 6.9 m."
  tab.reload()
  expect_nothing_held(tab)
}

test "picking the lesson that's already set up lets go too" {
  tab = open_tab("/")
  for label in ["Hold the low arc", "Into the wind"] { tab.click(label) }
  expect_nothing_held(tab)
}

test "holding and letting go use no water, save nothing and leave a spray running" {
  tab = open_tab("/")
  tab.set_frame_rate(10)
  tab.click("Spray the low arc")
  for (label, held) in [("Hold the high arc", "Held at 49.2°: Hit."), ("Let go", "")] {
    wait(1s)
    tab.click(label)
    wait(1s)
    expect line(tab) == held and tab.count(css(".held-stream")) == Int(held != "")
    expect tab.is_visible("Stop the low arc") and tab.count(css(".jet")) == 1
    expect readout(tab, "water")[0] == "128 s"
    expect tab.is_disabled("Undo") and tab.stored(:local, "drill") is none
  }

  expect text_of(tab, "attack") == "Spraying, with 124 s left."
}
