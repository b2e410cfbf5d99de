// Double clicks, double taps and a key that repeats.
import test_tabs { BrowserTab, css, open_tab, wait }
import ./helpers/acting { open_on_phone, start_test_on }
import ./helpers/reading { question, text_of, upshots }
import ./rules/samples { lesson }

with test_tabs

type Pointer = mouse | finger

fn open_for(pointer: Pointer, width: Int, height: Int, browser: Str = "tab") -> BrowserTab {
  if pointer == :finger { return open_on_phone(width, height, browser: browser) }
  tab = open_tab("/", browser: browser)
  tab.resize(width, height)
  tab
}

fn press_once(tab: BrowserTab, pointer: Pointer, target: Str) {
  if pointer == :finger { tab.tap(target) } else { tab.click(target) }
}

// The second half lands on the same part of the screen, whatever has come there. A finger slips
// a little.
fn press_twice(tab: BrowserTab, pointer: Pointer, target: Str) {
  if pointer == :mouse { return tab.double_click(target) }
  tab.hover(target)
  box = tab.bounding_box(target)
  tab.tap(target)
  page = tab.bounding_box(css("html"))
  (x, y) = (box.x + box.width / 2.0 - page.x, box.y + box.height / 2.0 - page.y)
  if y >= page.height { return }
  tab.finger_down(css("html"), x, y)
  tab.finger_move(css("html"), x + 6.0, y)
  tab.finger_up()
}

fn tilts_thrown(tab: BrowserTab) -> List<Text> { tab.texts(css("td:first-child")) }

test "a double press on a throw's cross removes only that throw" {
  (pointer, width, height) = each((Pointer.mouse, 1280, 800), (Pointer.finger, 390, 844))
  tab = open_for(pointer, width, height)
  press_twice(tab, pointer, "Remove throw 2")
  expect tilts_thrown(tab) == ["10.0°", "45.0°", "60.0°", "30.0°"]
  press_once(tab, pointer, "Undo")
  expect tilts_thrown(tab).size == 5 and tab.is_disabled("Undo")
}

test "a double press removes one obstacle, a later press another, and both count on Undo" {
  (pointer, width, height) = each((Pointer.mouse, 1280, 1500), (Pointer.finger, 1280, 1500))
  tab = open_for(pointer, width, height)
  press_once(tab, pointer, "Obstacles")
  press_twice(tab, pointer, "Remove obstacle 1")
  expect tab.texts(css("#obstacles small")) == ["2.6 m tall, at the 38 m mark"]
  wait(1s)
  press_once(tab, pointer, "Remove obstacle 1")
  expect tab.count(css("#obstacles li")) == 0
  press_twice(tab, pointer, "Undo")
  expect tab.count(css("#obstacles li")) == 2
}

test "a double press on Leave the test leaves the drill as it was" {
  set_time_limit(120s)
  (pointer, width, height) =
    each((Pointer.finger, 412, 915), (Pointer.finger, 360, 800), (Pointer.mouse, 768, 1024))
  tab = open_for(pointer, width, height)
  press_once(tab, pointer, "Test me")
  wait(1s)
  press_twice(tab, pointer, "Leave the test")
  for _ in 0..2 {
    expect question(tab).is_empty() and text_of(tab, "wind") == "10 kt headwind (5.1 m/s)"
    expect text_of(tab, "gusts") == "± 4 kt" and tab.is_disabled("Undo")
    tab.reload()
  }
}

test "in a test, a double click or a held key takes one step" {
  tab = start_test_on(lesson(:upwind))
  tab.double_click("Shoot")
  expect upshots(tab).size == 1
  tab.focus("Tilt (°)")
  tab.key_down("enter")
  tab.key_repeat("enter")
  tab.key_up("enter")
  expect upshots(tab).size == 2

  tab.click("Can't reach from here")
  tab.double_click("Park here")
  expect question(tab)[0] == "Question 1 of 5" and text_of(tab, "points") == "0 points"
}

// Each of these takes itself away, becomes something else or moves what's around it.
const tour: List<Text> = [
  "Spray the low arc", "Stop the low arc", "Hold the low arc", "Let go", "Remove throw 2",
  "Obstacles", "Remove obstacle 1", "Fit the model", "Get upwind", css("#parking button"),
  "Into the wind", "Test me", "Shoot", "Can't reach from here", "Next question",
  "Can't reach from here", "Park here", "Leave the test",
]

test "on any screen, a double press does just what a single one does" {
  set_time_limit(120s)
  (pointer, width, height) = each(
    (Pointer.finger, 430, 932),
    (Pointer.finger, 667, 375),
    (Pointer.mouse, 720, 900),
    (Pointer.mouse, 1440, 900),
  )

  (tab, plain) = (open_for(pointer, width, height), open_for(pointer, width, height, "plain"))
  for it in [tab, plain] { it.set_frame_rate(2) }
  for label in tour {
    press_twice(tab, pointer, label)
    press_once(plain, pointer, label)
    wait(1s)
    expect tab.screen() == plain.screen()
    expect tab.stored(:local, "drill") == plain.stored(:local, "drill")
  }
}
