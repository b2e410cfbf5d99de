// Where the truck could park and still reach the landing point.
import ./aiming { Branch, Fan, Outcome, solve, solve_with }
import ./obstacles { Mark, ground_length }
import ./scene { Layout, Scene }
import ./strikes { first_strike }

// From a gusty spot the arc is offered, but its gust band strikes something.
pub type Rating = unworkable | gusty | clear

pub const workable: List<Rating> = [:gusty, :clear]

pub fn parked_at(scene: Scene, mark: Mark) -> Scene {
  Scene { ..scene, layout: Layout { ..scene.layout, truck_at: mark } }
}

// A rating for every mark on the ground, for each arc and for the better of the two.
pub data Survey { low: List<Rating>, high: List<Rating>, either: List<Rating> }

// Whether the rating says just what the page would say of that arc, with the truck parked there.
spec fn is_rated(rating: Rating, parked: Scene, branch: Branch) -> Bool {
  if solve(parked, branch) returns there { matches(rating, parked, there) }
}

spec fn matches(rating: Rating, scene: Scene, outcome: Outcome) -> Bool {
  :offered(arc) = outcome else return rating == :unworkable
  rating != :unworkable
    and if first_strike(scene, arc.tilt) returns strike {
      (rating == :gusty) == (strike is not none)
    }
}

pub fn survey(scene: Scene) -> Survey {
  claim result.low.size == ground_length + 1 and result.high.size == ground_length + 1
  claim every mark in 0..=ground_length { is_rated(result.low[mark], parked_at(scene, mark), :low) }
  claim every mark in 0..=ground_length {
    is_rated(result.high[mark], parked_at(scene, mark), :high)
  }

  claim is_better_of(result.either, result.low, result.high)

  // The jet only changes where the truck turns round, so two fans serve every mark and both arcs.
  var low = List<Rating>(), high = List<Rating>()
  var tailwind = scene.weather.wind
  var fan = Fan(scene.jet_in(tailwind))
  for mark in 0..=ground_length {
    // The shared fan is the one that `solve` would make for itself.
    invariant identical(fan, Fan(scene.jet_in(tailwind)))

    parked = parked_at(scene, mark)
    if parked.tailwind() != tailwind {
      tailwind = parked.tailwind()
      fan = Fan(scene.jet_in(tailwind))
    }

    low.push(rate(fan, parked, :low))
    high.push(rate(fan, parked, :high))
  }

  Survey { either: better_of(low, high), low, high }
}

fn rate(fan: Fan, parked: Scene, branch: Branch) -> Rating {
  proved require identical(fan, Fan(parked.jet()))
  claim is_rated(result, parked, branch)

  outcome = solve_with(fan, parked, branch)
  prove if solve(parked, branch) returns alone { identical(alone, outcome) }
  :offered(arc) = outcome else return :unworkable
  if first_strike(parked, arc.tilt) is none { :clear } else { :gusty }
}

spec fn is_better_of(either: [Rating], low: [Rating], high: [Rating]) -> Bool {
  either.size == low.size and every mark in 0..low.size {
    (either[mark] == :clear) == (low[mark] == :clear or high[mark] == :clear)
      and (either[mark] == :unworkable) == (low[mark] == :unworkable and high[mark] == :unworkable)
  }
}

fn better_of(low: [Rating], high: [Rating]) -> List<Rating> {
  require low.size == high.size
  claim is_better_of(result, low, high)

  List.filled_by(low.size, mark => if Int(low[mark]) > Int(high[mark]) {
    low[mark]
  } else {
    high[mark]
  })
}

// The marks from `first` to `last`, both included.
pub data Stretch { key first: Int, last: Int }

spec fn is_within(found: [Stretch], mark: Int) -> Bool {
  any stretch in found { stretch.first <= mark <= stretch.last }
}

// Joins the neighboring marks whose rating is one of those wanted.
pub fn stretches(ratings: [Rating], wanted: [Rating]) -> List<Stretch> {
  claim every stretch in result { 0 <= stretch.first <= stretch.last < ratings.size }
  claim every mark in 0..ratings.size { wanted.has(ratings[mark]) == is_within(result, mark) }

  var found = List<Stretch>(), first = 0
  for mark, rating in ratings {
    invariant 0 <= first <= mark
    invariant every stretch in found { 0 <= stretch.first <= stretch.last < first }
    invariant every open in first..mark { wanted.has(ratings[open]) }
    invariant every done in 0..first { wanted.has(ratings[done]) == is_within(found, done) }

    if wanted.has(rating) { continue }
    if first < mark { found.push(Stretch { first, last: mark - 1 }) }
    first = mark + 1
  }

  if first < ratings.size { found.push(Stretch { first, last: ratings.size - 1 }) }
  found
}

pub fn nearest_workable(ratings: [Rating], from: Mark) -> Mark? {
  marks = List.filled_by(ratings.size, mark => mark).filter(mark => ratings[mark] != :unworkable)
  Mark.of(try marks.min_by(mark => (mark - from).abs()))
}
