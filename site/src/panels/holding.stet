// Holding a tilt, and the line that says how it does.
import icons { Icon }
import ../held
import ../on_show
import ../rules/arcs { Branch }
import ../rules/units { Degrees }
import ../wording
import ./close_enough

pub view HoldButton(branch: Branch, tilt: Degrees) {
  <button class="small" aria-label="Hold the {branch.name} arc" on.click={held.hold(tilt)}>
    <Icon name={icons.pin}/>"Hold"
  </button>
}

// This stands under the sliders, where a longer sentence can't move what's being dragged.
pub view HeldLine() {
  if held.shot is some(shot) {
    <div class="holding">
      <div class="line">
        <i class="key-held"></i>
        <b id="held" role="status">{wording.held_shot(shot)}</b>
        <button class="small" on.click={held.let_go()}><Icon name={icons.pin_off}/>"Let go"</button>
      </div>
      if close_enough.spot == :beside_held_line {
        <span class="muted">{wording.close_enough}</span>
      }
      if wording.beyond_limit(shot.tilt, on_show.scene.truck) is some(note) {
        <span id="held-limit" class="warning">{note}</span>
      }
      if not on_show.scene.layout.has_room_for_truck() {
        <span class="warning">"The truck has no room here."</span>
      }
    </div>
  }
}
