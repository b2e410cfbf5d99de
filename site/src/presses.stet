// Keeps the second half of a double click or tap off a control that the first half brought under
// it. Stet only drops a click on another element, and a slider, a field or a piece acts before the
// click. A button that stays put to do something else, such as remove the next row, has to be
// marked `data-one-press`.
import browser
import ./picture/dragging

const controls = "button, input, label, [role=slider]"

// A second tap comes this soon, and within so many pixels of where the first one's control was.
const second_tap_time = 500ms
const second_tap_slack = 12.0

// A mouse's press needs no `box`, since the browser counts its clicks in time to stop one.
data Press { control: Element, box: DOMRect? }

// A press that's dropped is forgotten, so a third is measured against the first too.
var earlier: Press? = none
var latest: Press? = none
var is_second_tap = false

// These listeners capture, and so come before the controls' own.
pub fn guard(page: HTMLElement) {
  page.on_pointerdown(event => begin(event), capture: true)
  page.on_pointerup(_ => if @latest is not none { allow_for_second_tap() }, capture: true)
  page.on_pointercancel(_ => allow_for_second_tap.stop(), capture: true)
  page.on_touchstart(event => drop_if_stray(event, @is_second_tap), capture: true, passive: false)
  page.on_mousedown(event => drop_if_stray(event, event.detail > 1), capture: true)
  page.on_click(event => drop_if_stray(event, event.detail > 1), capture: true)
}

action allow_for_second_tap() {
  restart if running

  await sleep(second_tap_time)
}

fn begin(event: browser.PointerEvent) {
  @earlier = @latest else @earlier
  @is_second_tap = allow_for_second_tap.running and @earlier?.box is some(box) and is_at(event, box)
  @latest = control_under(event).map(control => Press {
    control,
    box: if event.pointer_type == "mouse" { none } else { control.get_bounding_client_rect() },
  })
}

fn is_at(event: browser.PointerEvent, box: DOMRect) -> Bool {
  box.left - second_tap_slack <= event.client_x <= box.right + second_tap_slack
    and box.top - second_tap_slack <= event.client_y <= box.bottom + second_tap_slack
}

fn control_under(event: Event) -> Element? { (try event.target_element).closest(controls) }

fn drop_if_stray(event: Event, is_second_half: Bool) {
  if not is_second_half { return }
  control = control_under(event) else return
  if control == @earlier?.control and not control.has_attribute("data-one-press") { return }
  event.prevent_default()
  event.stop_propagation()
  dragging.cancel()
  @latest = none
}
