// Where the truck could park and still reach the landing point.
import ./aiming { solve, solve_with }
import ./arcs { Branch, Outcome }
import ./fan { Fan }
import ./obstacles { Mark, ground_length }
import ./scene { Aim, Layout, Scene }
import ./strikes { first_strike }
import ./units { Meters }

// From a `warned` mark the arc is offered, but its steady stream or a gust strikes an obstacle.
pub type Rating = unworkable | warned | clear

pub const workable: List<Rating> = [:warned, :clear]

pub fn parked_at(scene: Scene, mark: Mark) -> Scene {
  // The claims below rely on this moving the truck, and nothing else.
  claim result.layout.truck_at == mark
  claim identical(scene, Scene {
    ..result,
    layout: Layout { ..result.layout, truck_at: scene.layout.truck_at },
  })

  Scene { ..scene, layout: Layout { ..scene.layout, truck_at: mark } }
}

// A rating for every mark on the ground, for each arc and for the better of the two.
pub data Survey { low: List<Rating>, high: List<Rating>, either: List<Rating> }

// Whether the rating says just what the page would say of that arc, with the truck parked there.
spec fn is_rated(rating: Rating, parked: Scene, branch: Branch) -> Bool {
  if solve(parked, branch) returns there { matches(rating, parked, there) }
}

spec fn matches(rating: Rating, scene: Scene, outcome: Outcome) -> Bool {
  :offered(arc) = outcome else return rating == :unworkable
  rating != :unworkable
    and if first_strike(scene, arc.tilt) returns strike {
      (rating == :warned) == (strike is not none)
    }
}

pub fn survey(scene: Scene) -> Survey {
  claim result.low.size == ground_length + 1 and result.high.size == ground_length + 1
  claim every mark in 0..=ground_length { is_rated(result.low[mark], parked_at(scene, mark), :low) }
  claim every mark in 0..=ground_length {
    is_rated(result.high[mark], parked_at(scene, mark), :high)
  }

  claim is_better_of(result.either, result.low, result.high)

  // The jet only changes where the truck turns round, so two fans serve every mark and both arcs.
  var low = List<Rating>(), high = List<Rating>()
  var tailwind = scene.weather.wind
  var fan = Fan(scene.jet_in(tailwind))
  for mark in 0..=ground_length {
    // The shared fan is the one that `solve` would make for itself.
    invariant identical(fan, Fan(scene.jet_in(tailwind)))

    parked = parked_at(scene, mark)
    if parked.tailwind() != tailwind {
      tailwind = parked.tailwind()
      fan = Fan(scene.jet_in(tailwind))
    }

    low.push(rate(fan, parked, :low))
    high.push(rate(fan, parked, :high))
  }

  Survey { either: better_of(low, high), low, high }
}

fn rate(fan: Fan, parked: Scene, branch: Branch) -> Rating {
  proved require identical(fan, Fan(parked.jet()))
  claim is_rated(result, parked, branch)

  outcome = solve_with(fan, parked, branch)
  :offered(arc) = outcome else return :unworkable
  if first_strike(parked, arc.tilt) is none { :clear } else { :warned }
}

spec fn is_better_of(either: [Rating], low: [Rating], high: [Rating]) -> Bool {
  either.size == low.size and every mark in 0..low.size {
    (either[mark] == :clear) == (low[mark] == :clear or high[mark] == :clear)
      and (either[mark] == :unworkable) == (low[mark] == :unworkable and high[mark] == :unworkable)
  }
}

fn better_of(low: [Rating], high: [Rating]) -> List<Rating> {
  require low.size == high.size
  claim is_better_of(result, low, high)

  List.filled_by(low.size, mark => if Int(low[mark]) > Int(high[mark]) {
    low[mark]
  } else {
    high[mark]
  })
}

// The marks from `first` to `last`, both included.
pub data Stretch { key first: Int, last: Int }

pub spec fn is_within(found: [Stretch], mark: Int) -> Bool {
  any stretch in found { stretch.first <= mark <= stretch.last }
}

// Joins the neighboring marks whose rating is one of those wanted.
pub fn stretches(ratings: [Rating], wanted: [Rating]) -> List<Stretch> {
  claim every stretch in result { 0 <= stretch.first <= stretch.last < ratings.size }
  claim every mark in 0..ratings.size { wanted.has(ratings[mark]) == is_within(result, mark) }
  claim every i in 1..result.size { result[i - 1].last + 1 < result[i].first }

  var found = List<Stretch>(), first = 0
  for mark, rating in ratings {
    invariant 0 <= first <= mark
    invariant every stretch in found { 0 <= stretch.first <= stretch.last < first - 1 }
    invariant every open in first..mark { wanted.has(ratings[open]) }
    invariant every done in 0..first { wanted.has(ratings[done]) == is_within(found, done) }

    if wanted.has(rating) { continue }
    if first < mark { found.push(Stretch { first, last: mark - 1 }) }
    first = mark + 1
  }

  if first < ratings.size { found.push(Stretch { first, last: ratings.size - 1 }) }
  found
}

pub fn nearest_workable(ratings: [Rating], from: Mark) -> Mark? {
  require ratings.size <= ground_length + 1
  claim (result is none) == every rating in ratings { rating == :unworkable }
  claim if result is some(nearest) {
    nearest < ratings.size and ratings[nearest] != :unworkable and every mark in 0..ratings.size {
      ratings[mark] == :unworkable or (mark - from).abs() >= (nearest - from).abs()
    }
  }

  marks = List.filled_by(ratings.size, mark => mark).filter(mark => ratings[mark] != :unworkable)
  Mark.of(try marks.min_by(mark => (mark - from).abs()))
}

// The distances from `near` to `far`, both included.
pub data Span { near: Meters, far: Meters }

// A mark that's right under the landing point counts as being to its left.
pub data Distances { left: List<Span>, right: List<Span> }

spec fn is_spanned(spans: [Span], distance: Meters) -> Bool {
  any span in spans { span.near <= distance <= span.far }
}

pub spec fn is_listed(found: Distances, mark: Int, aim: Aim) -> Bool {
  if Meters(mark) <= aim.x {
    is_spanned(found.left, aim.x - Meters(mark))
  } else {
    is_spanned(found.right, Meters(mark) - aim.x)
  }
}

// The distances from the landing point of the workable marks, nearest first.
pub fn distances(ratings: [Rating], aim: Aim) -> Distances {
  require aim.x < Meters(ratings.size) and ratings.size <= ground_length + 1
  claim every mark in 0..ratings.size {
    (ratings[mark] != :unworkable) == is_listed(result, mark, aim)
  }

  // No span runs off the ground, or over to the other side of the landing point.
  claim every span in result.left { 0 <= span.near <= span.far <= aim.x }
  claim every span in result.right {
    0 < span.near <= span.far <= Meters(ratings.size - 1) - aim.x
  }

  last_left = aim.x.units / 10
  Distances {
    left: outward(ratings[..=last_left].reversed(), aim.x - Meters(last_left)),
    right: outward(ratings[last_left + 1..], Meters(last_left + 1) - aim.x),
  }
}

// The ratings run away from the landing point, and the first is `gap` from it.
fn outward(ratings: [Rating], gap: Meters) -> List<Span> {
  claim every i in 0..ratings.size {
    (ratings[i] != :unworkable) == is_spanned(result, gap + Meters(i))
  }

  claim every span in result {
    gap <= span.near <= span.far <= gap + Meters(ratings.size - 1)
  }

  stretches(ratings, workable)
    .map(it => Span { near: gap + Meters(it.first), far: gap + Meters(it.last) })
}

// Whether `is_workable` says just what a truck would find on that mark.
pub spec fn is_borne_out(is_workable: Bool, scene: Scene, mark: Mark) -> Bool {
  parked = parked_at(scene, mark)
  if solve(parked, :low) returns low and solve(parked, :high) returns high {
    is_workable == (low is :offered(_) or high is :offered(_))
  }
}

// These three follow the survey to what the page shows, wherever the truck stood when it was made.
pub proof fn the_shading_is_true(scene: Scene, stood_at: Mark, mark: Mark) {
  claim if survey(parked_at(scene, stood_at)) returns rated
      and stretches(rated.either, workable) returns shaded {
    is_borne_out(is_within(shaded, mark), scene, mark)
  }
}

pub proof fn the_distances_are_true(scene: Scene, stood_at: Mark, mark: Mark) {
  claim if survey(parked_at(scene, stood_at)) returns rated
      and distances(rated.either, scene.layout.aim) returns listed {
    is_borne_out(is_listed(listed, mark, scene.layout.aim), scene, mark)
  }
}

// The truck is never sent to a mark where it's offered nothing, or past a nearer one that would do.
// If it's sent nowhere, no mark would do.
pub proof fn the_drive_is_right(scene: Scene, stood_at: Mark, other: Mark) {
  spec from = scene.layout.truck_at
  claim if survey(parked_at(scene, stood_at)) returns rated
      and nearest_workable(rated.either, from) returns found {
    match found {
      some(mark) => is_borne_out(true, scene, mark)
        and if (other - from).abs() < (mark - from).abs() { is_borne_out(false, scene, other) }
      none => is_borne_out(false, scene, other)
    }
  }
}
