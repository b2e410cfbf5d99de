// A tilt that's held while the drill changes around it. It's no part of the drill, and isn't saved.
import ./on_show
import ./rules/shots
import ./rules/units { Degrees }

var tilt: Degrees? = none

// An open question hides this with the other answers, since it would be a free try.
pub live shot = if on_show.has_answers {
  @tilt.map(it => shots.shoot(on_show.scene, it))
} else {
  none
}

pub fn hold(wanted: Degrees) { @tilt = wanted }

pub fn let_go() { @tilt = none }
