// Holding a tilt, and the line that says how it does.
import icons { Icon }
import ../answers
import ../examiner
import ../held
import ../on_show
import ../rules/aiming { Branch }
import ../rules/units { Degrees }
import ../wording

pub view HoldButton(branch: Branch, tilt: Degrees) {
  <button class="small" aria-label="Hold the {branch.name} arc" on.click={held.hold(tilt)}>
    <Icon name={icons.pin}/>"Hold"
  </button>
}

// This stands under the sliders, where a longer sentence can't move what's being dragged.
pub view HeldLine() {
  // If a trainee's shot hit too, the test has already explained how that can be.
  live is_explained = examiner.current?.question().has_hit() == true

  if held.shot is some(shot) {
    limit_note = wording.beyond_limit(shot.tilt, on_show.scene.truck)
    has_room = on_show.scene.layout.has_room_for_truck()

    // Past a limit or with no room, even a stream that's right on the point isn't offered.
    is_allowed = has_room and limit_note is none

    <div class="holding">
      <div class="line">
        <i class="key-held"></i>
        <b id="held" role="status">{wording.held_shot(shot)}</b>
        <button class="small" on.click={held.let_go()}><Icon name={icons.pin_off}/>"Let go"</button>
      </div>
      if shot.effect == :hit and is_allowed and answers.offered.is_empty() and not @is_explained {
        <span class="muted">{wording.close_enough}</span>
      }
      if limit_note is some(note) { <span id="held-limit" class="warning">{note}</span> }
      if not has_room { <span class="warning">"The truck has no room here."</span> }
    </div>
  }
}
