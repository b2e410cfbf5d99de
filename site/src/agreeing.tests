// No claim says what a view draws. So these open the page on generated scenes, read its answers
// back, and compare them with parking the truck on each mark in turn.
import test_tabs { BrowserTab, css }
import ./helpers/acting { open_on }
import ./helpers/reading { painted, place_of, readout, text_of }
import ./rules/aiming { solve }
import ./rules/arcs { Branch }
import ./rules/parking { parked_at }
import ./rules/samples { busy_scene }
import ./rules/scene { Aim, Scene }
import ./rules/strikes { first_strike }

with test_tabs

// The class that the arc's lane should have where the truck is parked.
fn lane_class(parked: Scene, branch: Branch) -> Text {
  arc = solve(parked, branch).arc() else return "track"
  if first_strike(parked, arc.tilt) is none { "clear" } else { "warned" }
}

fn warnings(scene: Scene, branch: Branch) -> List<Text> {
  arc = solve(scene, branch).arc() else return []
  strike = first_strike(scene, arc.tilt) else return []
  opening = if strike.puff == 0 { "It goes on to hit" } else { "A gust can put it on" }
  ["{opening} the {strike.kind.label}."]
}

// The marks that sentences such as "0.5–2.5, 7.5 m to its left." send the truck to.
fn marks_in(sentences: [Text], aim: Aim) -> List<Int> {
  var marks = List<Int>()
  for sentence in sentences {
    (spans, some(side)) = sentence.cut_text(" m to its ") else continue
    sign = if side == "left." { -1.0 } else { 1.0 }
    for span in spans.split_text(", ") {
      (near, far) = span.cut_text("–")
      ends = [near, far else near].filter_map(it => it.to_float()).map(it => F64(aim.x) + sign * it)
      expect ends.size == 2 and ends.all(it => it.is_near(it.round(), 0.001))
      (first, last) = (min(ends[0], ends[1]), max(ends[0], ends[1]))
      for mark in first.round().to_int_clamped()..=last.round().to_int_clamped() {
        marks.push(mark)
      }
    }
  }

  marks.sorted()
}

fn expect_true_arcs(tab: BrowserTab, scene: Scene) {
  for branch in Branch.all {
    (arc, lines) = (solve(scene, branch).arc(), readout(tab, "arc-{branch.name}"))
    expect lines[0].strip_suffix("°") == arc.map(it => "{it.tilt}")
    expect tab.count(css(".branch-{branch.name} .arc")) == Int(arc is not none)
    expect tab.is_visible("Spray the {branch.name} arc") == (arc is not none)
    expect lines.filter(line => line.starts_with("A gust can") or line.starts_with("It goes on"))
      == warnings(scene, branch)
  }

  is_unreachable = Branch.all.all(branch => solve(scene, branch).arc() is none)
  expect tab.is_visible("Unreachable") == is_unreachable
  expect (text_of(tab, "verdict") == "Unreachable from here") == is_unreachable
}

fn expect_true_parking(tab: BrowserTab, scene: Scene) {
  lanes =
    Branch.all.map(branch => List.filled_by(121, at => lane_class(parked_at(scene, at), branch)))
  expect painted(tab, ".lanes .branch-low") == lanes[0]
  expect painted(tab, ".lanes .branch-high") == lanes[1]

  marks = List.filled_by(121, at => at).filter(at => lanes.any(lane => lane[at] != "track"))
  expect painted(tab, ".lanes")
    == List<Text>.filled_by(121, at => if marks.has(at) { "workable" } else { "" })
  expect marks_in(readout(tab, "parking"), scene.layout.aim) == marks
  expect tab.is_visible("It can't be reached from anywhere on this ground.") == marks.is_empty()

  from = scene.layout.truck_at
  nearest = marks.min_by(at => (at - from).abs()) else from
  expect tab.count(css("#parking button")) == Int(nearest != from)
  if nearest != from {
    tab.click("Drive {(nearest - from).abs()} m to a workable spot")
    expect place_of(tab, "Truck") == "{nearest}" and not tab.is_visible("Unreachable")
    expect_true_arcs(tab, parked_at(scene, nearest))
  }
}

test "the page's arcs and parking are those that the rules give, and follow the wind" {
  set_time_limit(120s)

  // Between them, these drive left and right, stay put, have nowhere to park and dim both lanes.
  var scene = busy_scene(each(3, 4, 5, 6, 9, 11))
  tab = open_on(scene)
  expect_true_arcs(tab, scene)
  scene.weather.wind = -scene.weather.wind
  tab.type("Wind", "{scene.weather.wind}")
  expect_true_arcs(tab, scene)
  expect_true_parking(tab, scene)
}
