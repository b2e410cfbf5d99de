// A slider that a scroll leaves alone, and that counts wherever it's let go. The browser's own
// change event gives neither: it comes after a scroll, and not if a slide ends where it began.
import browser

// `on.slide` hears each move. A slide then ends with `on.settle`, or else with `on.cancel`, which
// is given the value from before it.
pub view Slider(setting: F64, on.slide: F64, on.settle, on.cancel: F64, ...input) {
  // This is only set while a pointer is down. A key's move is a whole slide.
  var before: F64? = none
  var slid_to: F64? = none
  var times_canceled = 0
  live thumb_at = @slid_to else setting

  fn slide(value: F64) {
    @slid_to = value
    if @before is none { let_go() } else { on.slide(value) }
  }

  // The last move is told again, since Undo or another tab may have overruled it.
  fn let_go() {
    @before = none
    on.slide(@slid_to.take() else return)
    on.settle()
  }

  // The thumb moves as soon as a finger lands, before the browser knows that it's scrolling.
  fn cancel() {
    @slid_to = none
    @times_canceled += 1
    on.cancel(@before.take() else return)
  }

  // A new key puts the thumb back, and cuts off the rest of that touch's events.
  <input
    key={@times_canceled}
    type="range"
    value={@thumb_at}
    on.pointerdown={@before = @before else setting}
    on.touchstart={if is_stopping_a_scroll(event.handle) { cancel() }}
    on.input={slide(value)}
    on.pointerup={let_go()}
    on.change={let_go()}
    on.pointercancel={cancel()}
    ...
  />
}

// A touch can't be canceled if it lands while the page is still gliding from a swipe.
fn is_stopping_a_scroll(touch: EventHandle) -> Bool { browser.event_of(touch)?.cancelable == false }

// The value of a slider that goes in steps of 1.
pub fn whole(value: F64) -> Int { value.to_int() else panic("a slider's value is a number") }
