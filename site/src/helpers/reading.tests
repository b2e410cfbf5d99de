// The page tests' helpers for reading the page back. None of them changes it.
import test_tabs { BrowserTab, css }
import ../rules/fine { Place }

// A readout's figure, followed by its sentences.
pub fn readout(tab: BrowserTab, id: Str) -> List<Text> { tab.texts(css("#{id} strong, #{id} p")) }

pub fn text_of(tab: BrowserTab, id: Str) -> Text { tab.texts(css("#{id}")).join("|") }

// A number from the one element that matches.
pub fn number_in(tab: BrowserTab, selector: Str, name: Str) -> F64? {
  (try tab.attribute(css(selector), name)).to_float()
}

// The points of the one line or outline that matches, in meters.
pub fn drawn(tab: BrowserTab, selector: Str) -> List<Place> {
  points = tab.attribute(css(selector), "points") else panic("a drawing has points")
  points.split(' ').list().map(point => {
    (x, y) = point.cut(',')
    (some(along), some(down)) = (x.to_float(), y?.to_float()) else panic("a point has two numbers")
    Place { x: along / 10.0, y: -down / 10.0 }
  })
}

pub fn drawn_end(tab: BrowserTab, selector: Str) -> Place {
  drawn(tab, selector).last() else panic("a drawing is never empty")
}

// Where an arc's band has its corners on the ground, to a tenth of a meter.
pub fn band_on_ground(tab: BrowserTab, branch: Str) -> List<F64> {
  band = ".branch-{branch} .band"
  List
    .filled_by(tab.count(css(band)), i => "{band}:nth-of-type({i + 1})")
    .flat_map(outline => drawn(tab, outline))
    .filter(corner => corner.y == 0.0)
    .map(corner => corner.x.round_to(1))
}

// The class of the topmost strip on each mark, or "" if there's none.
pub fn painted(tab: BrowserTab, group: Str) -> List<Text> {
  var classes = List<Text>.filled(121, "")
  for n in 1..=tab.count(css("{group} > rect")) {
    strip = "{group} > rect:nth-of-type({n})"
    (some(x), some(width), some(class)) = (
      number_in(tab, strip, "x"),
      number_in(tab, strip, "width"),
      tab.attribute(css(strip), "class"),
    ) else panic("a strip has a place and a class")
    for mark in 0..=120 {
      if x <= F64(mark * 10) <= x + width { classes[mark] = class }
    }
  }

  classes
}

pub fn place_of(tab: BrowserTab, piece: Str) -> Text? {
  tab.attribute(css("[aria-label='{piece}']"), "aria-valuenow")
}

// A question's number, wind, distance and water, or nothing if none is on show.
pub fn question(tab: BrowserTab) -> List<Text> { tab.texts(css("#question > *")) }

// What's said of each of the question's tries.
pub fn upshots(tab: BrowserTab) -> List<Text> { tab.texts(css("#tries b")) }

// How many times the page explains a hit on a point that no arc reaches.
pub fn times_close_enough(tab: BrowserTab) -> Int {
  sentence = "Close enough for a hit, though no arc reaches the exact point."
  tab.screen().split_text(sentence).list().size - 1
}
