// What the page says of a landing point above the ground, and of the water that goes on past it.
import test_tabs { BrowserTab, css, open_tab }
import ./helpers/acting { open_on, shoot }
import ./helpers/reading { band_on_ground, painted, readout, text_of, upshots }
import ./rules/flight { Model }
import ./rules/obstacles { Obstacle }
import ./rules/samples { sample }
import ./rules/scene { Aim, Scene }

with test_tabs

fn open_short_of_container() -> BrowserTab {
  var scene = sample(39, wind: -35, gust: 9, obstacles: [Obstacle { kind: :container, at: 51 }])
  (scene.layout.fire_at, scene.layout.aim) = (42, Aim { x: 42, y: 1 })
  open_on(scene)
}

test "raising the landing point by a meter doesn't hide the container that gusts hit" {
  tab = open_short_of_container()
  expect readout(tab, "arc-high")[0] == "56.8°"
  expect readout(tab, "arc-high")[3..] == ["A gust can put it on the container."]
  tab.press_in("Landing point", "down")
  expect readout(tab, "arc-high")[0] == "56.5°"
  expect readout(tab, "arc-high")[2..]
    == ["In gusts, 13.2 m short to 13.1 m long.", "A gust can put it on the container."]
}

test "a steady stream that goes on to hit a container is warned of, with or without gusts" {
  var scene = sample(15, obstacles: [Obstacle { kind: :container, at: 68 }])
  scene.layout.aim.y = 5
  tab = open_on(scene)
  expect readout(tab, "arc-low")[0] == "19.7°"
  expect readout(tab, "arc-low")[2..] == ["It goes on to hit the container."]
  expect readout(tab, "arc-high")[0] == "62.8°" and readout(tab, "arc-high").size == 2
  expect painted(tab, ".lanes .branch-low")[15] == "warned"
  expect painted(tab, ".lanes .branch-high")[15] == "clear"
  expect tab.is_visible("Reaches, but can hit an obstacle")

  tab.type("Gusts", "15")
  expect readout(tab, "arc-low")[3..] == ["It goes on to hit the container."]
}

test "water on the container that it's aimed at is no strike" {
  var scene = sample(45, wind: -14, gust: 13, obstacles: [Obstacle { kind: :container, at: 70 }])
  (scene.layout.fire_at, scene.layout.aim) = (90, Aim { x: 71.5, y: 2.8 })
  tab = open_on(scene)
  expect readout(tab, "arc-low")[0] == "7.0°" and readout(tab, "arc-low").size == 3
  expect readout(tab, "arc-high")[0] == "62.9°" and readout(tab, "arc-high").size == 3
}

test "the fuselage that's being cooled is no strike, but a second one is" {
  fuselage = Obstacle { kind: :fuselage, at: 66 }
  var scene = sample(14, wind: 6, gust: 6, obstacles: [fuselage, Obstacle { kind: :tower, at: 36 }])
  (scene.layout.fire_at, scene.layout.aim) = (72, Aim { x: 64.1, y: 7.6 })
  alone = readout(open_on(scene), "arc-high")
  expect alone[0] == "63.9°" and alone.size == 3

  scene.layout.obstacles.push(Obstacle { ..fuselage, at: 75 })
  paired = readout(open_on(scene), "arc-high")
  expect paired[0] == "63.9°" and paired[3..] == ["A gust can put it on the fuselage."]
}

test "a truck that faces left cools the skin just as one that faces right" {
  var scene = sample(106, wind: -6, gust: 2, obstacles: [
    Obstacle { kind: :fuselage, at: 54 },
    Obstacle { kind: :tower, at: 84 },
  ])
  (scene.layout.fire_at, scene.layout.aim) = (48, Aim { x: 55.9, y: 7.6 })
  tab = open_on(scene)
  expect text_of(tab, "wind") == "6 kt tailwind (3.1 m/s)"
  expect readout(tab, "arc-low") == ["Blocked", "The drill tower is in the way."]
  expect readout(tab, "arc-high") == [
    "63.9°",
    "Peaks at 34 m.",
    "In gusts, it passes within 2.2 m, and lands 0.7 m short to 2.1 m long.",
  ]
  expect readout(tab, "parking")
    == ["27.9–49.9 m to its left.", "3.1–15.1, 42.1–62.1 m to its right."]
}

test "the spread says where the water lands, as well as how near it passes" {
  expect readout(open_short_of_container(), "arc-high")[2]
    == "In gusts, it passes within 4.2 m, and lands 13.5 m short to 12.7 m long."
}

test "in stronger gusts, the band on the skin reaches the ground on both sides of the fuselage" {
  tab = open_tab("/")
  tab.click("Cool the skin")
  tab.type("Gusts", "6")
  expect readout(tab, "arc-high") == [
    "63.9°",
    "Peaks at 34 m.",
    "In gusts, it passes within 6.8 m, and lands 5.0 m short to 10.3 m long.",
  ]

  grounded = band_on_ground(tab, "high")
  expect grounded.min() == 59.1 and grounded.max() == 74.4
}

fn near_fence(aim: Aim) -> Scene {
  var scene = sample(15, obstacles: [Obstacle { kind: :fence, at: 60 }])
  (scene.layout.fire_at, scene.layout.aim) = (100, aim)
  scene
}

test "an arc whose water grazes a fence before the landing point is blocked, and is no hit" {
  var scene = near_fence(Aim { x: 61.7, y: 5.9 })
  (scene.model, scene.weather.wind) = (Model { speed: 45.0, drag: 0.008 }, 10)
  scene.layout.truck_at = 26
  tab = open_on(scene)
  expect readout(tab, "arc-low") == ["Blocked", "The blast fence is in the way."]
  expect text_of(tab, "verdict") == "Unreachable from here" and painted(tab, ".lanes")[26] == ""
  tab.click("Test me")
  shoot(tab, "9")
  expect upshots(tab) == ["Stopped by the blast fence."]
}

test "a graze blocks an arc even if the fence is its target, but a fence behind the point doesn't" {
  tab = open_on(near_fence(Aim { x: 60.5, y: 5.9 }))
  expect readout(tab, "arc-low") == ["Blocked", "The blast fence is in the way."]
  expect text_of(tab, "verdict") == "Only the high arc reaches"
  expect tab.texts(css(".tilt")) == ["62.1°"]
  expect open_on(near_fence(Aim { x: 59.5, y: 3 })).texts(css(".tilt")) == ["16.4°", "63.8°"]
}

test "the page keeps its warning of the tower as the gusts grow" {
  var scene = sample(9, wind: -22, gust: 1, obstacles: [Obstacle { kind: :tower, at: 30 }])
  scene.layout.aim = Aim { x: 24, y: 2 }
  tab = open_on(scene)
  expect readout(tab, "arc-high").size == 3 and painted(tab, ".lanes .branch-high")[9] == "clear"
  for gust in [5, 10, 15] {
    tab.type("Gusts", "{gust}")
    expect readout(tab, "arc-high").last() == "A gust can put it on the drill tower."
    expect painted(tab, ".lanes .branch-high")[9] == "warned"
  }

  // The streams that stop on the tower are drawn apart from those that land on either side of it.
  expect tab.count(css(".branch-high .band")) == 3
}
