// Where the page explains a hit on a point that no arc reaches. It does so once at most.
import ../answers
import ../examiner
import ../held
import ../on_show
import ../rules/units { Degrees }

pub type Spot = under_tries | beside_held_line

pub live spot: Spot? = if not answers.is_unreachable {
  none
} else if examiner.current?.question().has_hit() == true {
  :under_tries
} else if held.shot is some(shot) and shot.effect == :hit and is_allowed(shot.tilt) {
  :beside_held_line
} else {
  none
}

// Past a limit or with no room, even a stream that's right on the point isn't offered.
fn is_allowed(tilt: Degrees) -> Bool {
  on_show.scene.truck.can_tilt_to(tilt) and on_show.scene.layout.has_room_for_truck()
}
