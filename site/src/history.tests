// Undo and Redo, and the drill that's saved in the browser.
import test_tabs { open_tab, wait }
import ./helpers/acting { drag, point_at, pull }
import ./helpers/reading { place_of, text_of }

with test_tabs

test "a whole drag is one step to undo, and a click is none" {
  tab = open_tab("/")
  drag(tab, (10.0, 2.0), (10.1, 2.0))
  expect tab.is_disabled("Undo")
  pull(tab, (10.0, 2.0), (15.0, 2.0))
  point_at(tab, 20.0, 2.0)
  tab.pointer_up()
  tab.press("ctrl+z")
  expect place_of(tab, "Truck") == "15" and tab.is_disabled("Undo")
  tab.click("Redo")
  expect place_of(tab, "Truck") == "25"
}

test "a lesson sets the ground and the weather, and can be undone" {
  tab = open_tab("/")
  tab.click("Get upwind")
  expect tab.value("Wind") == "-22" and text_of(tab, "verdict") == "Unreachable from here"
  tab.click("Undo")
  expect tab.value("Wind") == "-10" and text_of(tab, "verdict") == "Both arcs reach"
}

test "the drill outlasts a reload" {
  tab = open_tab("/")
  tab.press_in("Truck", "right")
  tab.type("Wind", "7")
  tab.reload()
  expect tab.value("Wind") == "7" and place_of(tab, "Truck") == "16"
}

test "a saved drill with an impossible value gives way to the first lesson" {
  tab = open_tab("/")
  tab.click("Get upwind")
  tab.store(:local, "drill", (tab.stored(:local, "drill") else "").replace("2800", "0"))
  tab.reload()
  expect text_of(tab, "verdict") == "Both arcs reach"
}

test "the page still works when the browser won't save" {
  tab = open_tab("/")
  tab.set_storage_full(true)
  tab.press_in("Truck", "right")
  tab.press_in("Truck", "right")
  expect place_of(tab, "Truck") == "17"
}

const notice =
  "Your saved drill couldn't be read, so this is the first lesson, with made-up throws."

test "a saved drill that's cut short brings a notice, and its text is kept" {
  tab = open_tab("/")
  expect not tab.is_visible(notice)
  tab.click("Get upwind")
  whole = tab.stored(:local, "drill") else panic("the drill should be saved")
  cut = whole.first_bytes(whole.size - 20)
  tab.store(:local, "drill", cut)
  tab.reload()
  expect tab.is_visible(notice) and tab.value("Wind") == "-10"

  tab.click("Dismiss")
  wait(1s)
  expect not tab.is_visible(notice)
  tab.type("Wind", "7")
  tab.reload()
  expect not tab.is_visible(notice) and tab.value("Wind") == "7"
  expect tab.stored(:local, "drill.unread") == cut
}

test "however the saved drill is lost, the page says so until that's dismissed" {
  set_time_limit(120s)
  tab = open_tab("/")
  tab.click("Get upwind")
  whole = tab.stored(:local, "drill") else panic("the drill should be saved")
  damaged = each(
    "",
    "null",
    whole.replace("2800", "0"),
    whole.replace("fence", "hedge"),
    whole.replace("throws", "tosses"),
  )

  // The page hears this as another tab's write, and keeps its own drill until it's loaded again.
  tab.store(:local, "drill", damaged)
  wait(1s)
  expect not tab.is_visible(notice) and tab.value("Wind") == "-22"
  tab.reload()
  expect tab.is_visible(notice) and tab.value("Wind") == "-10"
  tab.type("Wind", "7")
  wait(10m)
  expect tab.is_visible(notice)
  tab.click("Dismiss")
  wait(1s)
  expect not tab.is_visible(notice)
}
