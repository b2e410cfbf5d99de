// Where the truck could park and still reach the landing point.
import ./aiming { Branch, Fan, Outcome, solve, solve_with }
import ./obstacles { Mark, ground_length }
import ./scene { Layout, Scene }
import ./strikes { first_strike }

// From a gusty spot the arc is offered, but its gust band strikes something.
pub type Rating = unworkable | gusty | clear

pub const workable: List<Rating> = [:gusty, :clear]

pub fn parked_at(scene: Scene, mark: Mark) -> Scene {
  Scene { ..scene, layout: Layout { ..scene.layout, truck_at: mark } }
}

// Rates every mark on the ground.
pub fn survey(scene: Scene, branch: Branch) -> List<Rating> {
  // A mark is workable exactly if a truck that's parked there is offered the arc.
  claim result.size == ground_length + 1
  claim every mark in 0..=ground_length {
    if solve(parked_at(scene, mark), branch) returns there {
      (result[mark] != :unworkable) == (there is :offered(_))
    }
  }

  // The jet only changes where the truck turns round, so two fans serve every mark.
  var ratings = List<Rating>()
  var tailwind = scene.weather.wind
  var fan = Fan(scene.jet_in(tailwind))
  for mark in 0..=ground_length {
    // The shared fan is the one that `solve` would make for itself.
    invariant identical(fan, Fan(scene.jet_in(tailwind)))

    parked = parked_at(scene, mark)
    if parked.tailwind() != tailwind {
      tailwind = parked.tailwind()
      fan = Fan(scene.jet_in(tailwind))
    }

    outcome = solve_with(fan, parked, branch)
    prove if solve(parked, branch) returns alone { identical(alone, outcome) }
    ratings.push(rate(parked, outcome))
  }

  ratings
}

fn rate(scene: Scene, outcome: Outcome) -> Rating {
  claim (result != :unworkable) == (outcome is :offered(_))

  :offered(arc) = outcome else return :unworkable
  if first_strike(scene, arc.tilt) is none { :clear } else { :gusty }
}

// The marks from `first` to `last`, both included.
pub data Stretch { key first: Int, last: Int }

spec fn is_within(found: [Stretch], mark: Int) -> Bool {
  any stretch in found { stretch.first <= mark <= stretch.last }
}

// Joins the neighboring marks whose rating is one of those wanted.
pub fn stretches(ratings: [Rating], wanted: [Rating]) -> List<Stretch> {
  claim every stretch in result { 0 <= stretch.first <= stretch.last < ratings.size }
  claim every mark in 0..ratings.size { wanted.has(ratings[mark]) == is_within(result, mark) }

  var found = List<Stretch>(), first = 0
  for mark, rating in ratings {
    invariant 0 <= first <= mark
    invariant every stretch in found { 0 <= stretch.first <= stretch.last < first }
    invariant every open in first..mark { wanted.has(ratings[open]) }
    invariant every done in 0..first { wanted.has(ratings[done]) == is_within(found, done) }

    if wanted.has(rating) { continue }
    if first < mark { found.push(Stretch { first, last: mark - 1 }) }
    first = mark + 1
  }

  if first < ratings.size { found.push(Stretch { first, last: ratings.size - 1 }) }
  found
}

// The better of the two arcs' ratings at each mark.
pub fn either(low: [Rating], high: [Rating]) -> List<Rating> {
  List.filled_by(low.size, mark => if Int(low[mark]) > Int(high[mark]) {
    low[mark]
  } else {
    high[mark]
  })
}

pub fn nearest_workable(ratings: [Rating], from: Mark) -> Mark? {
  marks = List.filled_by(ratings.size, mark => mark).filter(mark => ratings[mark] != :unworkable)
  Mark.of(try marks.min_by(mark => (mark - from).abs()))
}
