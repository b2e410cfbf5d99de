// The search for the tilt at which a stream sweeps over the target. It knows nothing of obstacles
// or of the nozzle's limits, and only proposes a tilt for aiming.stet to judge.
import ./arcs { Branch }
import ./flight { Jet }
import ./geometry { Point }
import ./paths { Ray, covers, squared_miss }
import ./units { Degrees }

// A stream that never sweeps over the target has to come this near, which is half of the step by
// which a landing point moves.
const graze_radius = 5

// A jet's paths at every whole degree, from straight down to straight up.
pub type Fan { rays: List<Ray> }

pub fn Fan.new(jet: Jet) -> Fan {
  Fan { rays: List.filled_by(181, i => Ray(jet.path(Degrees(i - 90)))) }
}

// As the nozzle rises, its stream sweeps out over the target, which is the low arc, and then draws
// back from it, which is the high one.
pub fn Fan.search(self, jet: Jet, target: Point, branch: Branch) -> Degrees? {
  over = outermost_over(@rays, target, branch)
    else return search_closely(jet, target, branch, try @nearest_degree(target))

  before = if branch == :low { over - 1 } else { over }
  if 0 <= before < 180 { @refine(jet, target, branch, before) } else { none }
}

fn outermost_over(rays: [Ray], target: Point, branch: Branch) -> Size? {
  match branch {
    :low => rays.find_where(ray => ray.covers(target))
    :high => rays.find_last_where(ray => ray.covers(target))
  }
}

// Bisects the degree between this ray and the next, and returns the tenth that comes nearest to the
// target.
fn Fan.refine(self, jet: Jet, target: Point, branch: Branch, index: Size) -> Degrees {
  claim Degrees(index - 90) <= result <= Degrees(index - 89)

  var below = Degrees(index - 90), below_path = @rays[index].path
  var above = Degrees(index - 89), above_path = @rays[index + 1].path
  while above - below > 0.1 {
    middle = Degrees.units((below.units + above.units) / 2)
    path = jet.path(middle)
    if covers(path, target) == (branch == :low) {
      (above, above_path) = (middle, path)
    } else {
      (below, below_path) = (middle, path)
    }
  }

  if is_nearer(above_path, below_path, target) { above } else { below }
}

// The whole degree whose stream comes nearest to the target, if any is within about a meter.
fn Fan.nearest_degree(self, target: Point) -> Degrees? {
  near = List.filled_by(@rays.size, i => i).filter(i => @rays[i].may_come_within(target, 100))
  Degrees((try near.min_by(i => squared_miss(@rays[i].path, target))) - 90)
}

// Both arcs can lie between two whole degrees. That happens at the limit of the stream's reach, and
// well inside it too, where a headwind blows the stream back along its own line. The two can even
// lie between two tenths, and then they're one arc, which grazes the target.
fn search_closely(jet: Jet, target: Point, branch: Branch, degree: Degrees) -> Degrees? {
  first = degree.clamp(-89, 89) - 1
  rays = List.filled_by(21, i => Ray(jet.path(first + Degrees.units(i))))
  if outermost_over(rays, target, branch) is some(over) {
    below = first + Degrees.units(if branch == :low { over - 1 } else { over })
    above = below + 0.1
    return if is_nearer(jet.path(above), jet.path(below), target) { above } else { below }
  }

  misses = rays.map(ray => squared_miss(ray.path, target))
  least = try misses.min()
  if least > graze_radius * graze_radius { return none }
  first + Degrees.units(try misses.find(least))
}

fn is_nearer(path: [Point], other: [Point], target: Point) -> Bool {
  squared_miss(path, target) < squared_miss(other, target)
}
