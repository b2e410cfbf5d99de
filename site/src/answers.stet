// What the rules make of the scene that's on the page.
import ./drill
import ./rules/aiming { Branch, Fan, Outcome }
import ./rules/gusts { Band }

pub data Answer { key branch: Branch, outcome: Outcome, band: Band? }

live jet = drill.current.jet()
live fan = Fan(@jet)

pub live arcs = Branch.all.map(branch => answer(branch))

fn answer(branch: Branch) -> Answer {
  outcome = aiming.solve_with(@fan, drill.current, branch)
  Answer { branch, outcome, band: outcome.arc().map(arc => gusts.band(drill.current, arc.tilt)) }
}
