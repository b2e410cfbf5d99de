// A slider that a scroll leaves alone. The browser moves its thumb as soon as a finger lands on it,
// and only afterward finds out that the finger is scrolling.

// `on.slide` hears each move. A slide then ends with `on.settle`, or else with `on.cancel`, which
// is given the value from before it.
pub view Slider(setting: F64, on.slide: F64, on.settle, on.cancel: F64, ...input) {
  var before: F64? = none
  var times_canceled = 0

  fn cancel() {
    @times_canceled += 1
    on.cancel(@before else return)
  }

  // A new key puts the thumb back, and cuts off the change event that ends a scroll.
  <input
    key={@times_canceled}
    type="range"
    value={setting}
    on.pointerdown={@before = setting}
    on.input={on.slide(value)}
    on.change={on.settle()}
    on.pointercancel={cancel()}
    ...
  />
}

// The value of a slider that goes in steps of 1.
pub fn whole(value: F64) -> Int { value.to_int() else panic("a slider's value is a number") }
