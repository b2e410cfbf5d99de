// A labeled slider for one of the drill's numbers.
import ../drill
import ./slider { Slider }

// `on.slide` has to preview the change, which this then saves or calls off. `reading` is the value
// in words, and `reading_id` is the id of the element that shows it.
pub view DrillSlider(
  name: Str,
  reading: Str,
  reading_id: HtmlName,
  setting: F64,
  on.slide: F64,
  ...input,
) {
  <label class="slider">
    <span>{name} <b id={reading_id}>{reading}</b></span>
    <Slider
      aria-label={name}
      setting={setting}
      on.slide={on.slide(value)}
      on.settle={drill.settle()}
      on.cancel={drill.abandon()}
      ...
    />
  </label>
}
