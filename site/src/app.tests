import test_tabs { css, open_tab }

with test_tabs

test "both arcs are drawn from the nozzle to the fire, until a headwind is too strong" {
  tab = open_tab("/")
  expect tab.texts(css("#wind")) == ["10 kt headwind (5.1 m/s)"]
  expect tab.texts(css(".tilt")) == ["17.7°", "49.2°"]
  expect tab.count(css(".band")) == 2
  tab.type("Wind", "-20")
  expect tab.count(css(".arc")) == 0 and tab.count(css(".band")) == 0
}
