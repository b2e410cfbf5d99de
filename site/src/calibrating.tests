// Entering measured throws, and fitting the model to them.
import test_tabs { BrowserTab, css, open_tab }
import ./helpers/reading { number_in, readout, text_of }

with test_tabs

fn add_throw(tab: BrowserTab, tilt: Str, tailwind: Str, distance: Str) {
  tab.type("Throw's tilt (°)", tilt)
  tab.type("Its tailwind (kt)", tailwind)
  tab.type("Its distance (m)", distance)
  tab.click("Add throw")
}

fn column(tab: BrowserTab, number: Int) -> List<Text> { tab.texts(css("td:nth-child({number})")) }

test "the table compares each throw with the model" {
  tab = open_tab("/")
  expect column(tab, 4) == ["41.4", "57.9", "59.7", "49.9", "48.2"]
  expect column(tab, 5) == ["41.7", "57.4", "60.2", "49.6", "48.3"]
  expect column(tab, 6) == ["0.3", "-0.5", "0.5", "-0.3", "0.1"]
  expect text_of(tab, "fit") == "Typical error 0.4 m. This is the fitted model."
}

test "an instructor replaces the throws, and the fit changes the reach" {
  tab = open_tab("/")
  for _ in 0..5 { tab.click("Remove throw 1") }
  expect tab.is_visible("No throws yet.") and tab.is_disabled("Fit to the throws")

  // These are the throws of a stream at 28 m/s with 2% drag.
  add_throw(tab, "3", "0", "24.3")
  expect text_of(tab, "fit") == "A fit needs two throws at different tilts or winds."
  add_throw(tab, "29", "-15", "28.3")
  add_throw(tab, "46", "10", "51.0")
  expect readout(tab, "reach")[0] == "50.5 m"
  tab.click("Fit to the throws")
  expect text_of(tab, "speed") == "28.0 m/s" and text_of(tab, "drag") == "2.00% a meter"
  expect readout(tab, "reach")[0] == "32.5 m"
}

test "the note on made-up throws goes with the last of them, and wild throws bring a warning" {
  made_up = "The page comes with made-up throws. Replace them with your own truck's."
  strained = "These throws push the model to its limits. Check them for a slip."
  tab = open_tab("/")
  for _ in 0..4 { tab.click("Remove throw 1") }
  expect tab.is_visible(made_up) and not tab.is_visible(strained)

  tab.click("Remove throw 1")
  add_throw(tab, "0", "0", "290")
  add_throw(tab, "5", "0", "300")
  expect not tab.is_visible(made_up) and tab.is_visible(strained)
  expect text_of(tab, "speed") == "34.0 m/s"

  tab.click("Fit to the throws")
  expect text_of(tab, "speed") == "60.0 m/s" and text_of(tab, "drag") == "0.20% a meter"
  expect text_of(tab, "fit") == "Typical error 225.9 m. This is the fitted model."
  expect tab.is_visible(strained)
}

test "the sliders change the model by hand, and a fit brings it back" {
  tab = open_tab("/")
  tab.type("Nozzle speed", "28")
  tab.type("Drag", "0.02")
  expect readout(tab, "reach")[0] == "32.5 m"
  expect text_of(tab, "fit").ends_with("This isn't the fitted model.")
  tab.click("Fit to the throws")
  expect readout(tab, "reach")[0] == "50.5 m"
}

test "a throw that's half filled or impossible isn't added, and a good one is added once" {
  tab = open_tab("/")
  add_throw(tab, "30", "0", "")
  add_throw(tab, "95", "0", "20")
  expect column(tab, 4).size == 5
  add_throw(tab, "30", "0", "60")
  tab.click("Add throw")
  expect column(tab, 4).size == 6
}

test "the right throw is removed from a sorted table, and Undo brings it back" {
  tab = open_tab("/")
  tab.click(css("th button", text: "Measured (m)"))
  tab.click("Remove throw 5")
  expect column(tab, 4) == ["41.4", "49.9", "57.9", "59.7"]
  tab.click("Undo")
  expect column(tab, 4) == ["41.4", "48.2", "49.9", "57.9", "59.7"]
}

test "the chart has a dot for each throw, and a curve for each wind" {
  tab = open_tab("/")
  expect tab.count(css("#chart circle")) == 5
  expect tab.texts(css("#chart .name")) == ["still air", "12 kt headwind"]
  expect tab.texts(css("#chart .distance")).last() == "80 m"

  // 30° is a third of the way from 46 to 500, and 48.2 of 80 m is 120.5 of the 200 units up.
  expect number_in(tab, ".series-1 circle", "cx")?.round_to(1) == 197.3
  expect number_in(tab, ".series-1 circle", "cy")?.round_to(1) == 97.5

  // The name sits 9 units above the curve's peak, which is at 61.5 m.
  expect number_in(tab, ".series-0 .name", "y")?.round() == 55.0
}

test "each throw keeps the nozzle height that it was measured from" {
  tab = open_tab("/")
  tab.click("Truck setup")
  tab.type("Nozzle height (m)", "9")
  tab.click("Fit the model")
  add_throw(tab, "30", "0", "63")
  expect column(tab, 3) == ["4.0", "4.0", "4.0", "4.0", "4.0", "9.0"]
}

test "a throw that's being entered outlasts a visit to set the nozzle's height" {
  tab = open_tab("/")
  tab.type("Throw's tilt (°)", "30")
  tab.type("Its tailwind (kt)", "-12")
  tab.click("Truck setup")
  tab.type("Nozzle height (m)", "9")
  tab.click("Fit the model")
  tab.type("Its distance (m)", "50")
  tab.click("Add throw")
  expect [1, 2, 3, 4].map(number => column(tab, number).last() else "")
    == ["30.0°", "-12", "9.0", "50.0"]
}
