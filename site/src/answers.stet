// What the rules make of the scene that's on the page.
import ./on_show
import ./rules/aiming
import ./rules/arcs { Branch, Outcome }
import ./rules/fan { Fan }
import ./rules/gusts { Band }
import ./rules/parking { Rating }
import ./rules/reach
import ./rules/water

pub data Answer { key branch: Branch, outcome: Outcome, band: Band? }
pub data Lane { key branch: Branch, ratings: List<Rating> }

// These are named so that the work that depends on them isn't redone for every drag.
live truck = on_show.scene.truck
live jet = on_show.scene.jet()
live still_jet = on_show.scene.jet_in(0)
live unparked = parking.parked_at(on_show.scene, 0)
live fan = Fan(@jet)

pub live arcs = Branch.all.map(branch => answer(branch))
pub live offered = @arcs.filter(it => it.outcome is :offered(_)).map(it => it.branch)

// Whether the page calls the landing point unreachable, which it never does in an open question.
pub live is_unreachable = on_show.has_answers and @offered.is_empty()

live survey = parking.survey(@unparked)

pub live lanes: List<Lane> = [
  Lane { branch: :low, ratings: @survey.low },
  Lane { branch: :high, ratings: @survey.high },
]

pub live spots = @survey.either

pub live longest = reach.longest(@jet, @truck)

pub live throw_in_still_air =
  reach.longest(@still_jet, @truck).distance else panic("still air blows no water back")

pub live water_seconds = water.seconds_available(@truck.tank, @truck.flow)

fn answer(branch: Branch) -> Answer {
  outcome = aiming.solve_with(@fan, on_show.scene, branch)
  Answer { branch, outcome, band: outcome.arc().map(arc => gusts.band(on_show.scene, arc.tilt)) }
}
