// Fitting the air resistance model to measured throws.
import ../drill
import ../rules/fitting { best_fit, is_strained, typical_error }
import ../rules/flight { highest_drag, highest_speed, lowest_drag, lowest_speed }
import ../rules/lessons { sample_throws }
import ./drill_slider { DrillSlider }
import ./fit_chart { FitChart }
import ./throws { ThrowForm, ThrowTable }

pub view Calibration() {
  <div class="calibration">
    <div class="stack">
      <h2>"Measured throws"</h2>
      if drill.throws.any(throw => sample_throws.has(throw)) {
        <p class="muted">
          "The page comes with made-up throws. Replace them with your own truck's."
        </p>
      }
      <ThrowTable/>
      <ThrowForm/>
    </div>
    <div class="stack">
      <h2>"Air resistance model"</h2>
      <FitChart model={drill.current.model} throws={drill.throws}/>
      <ModelSliders/>
      <Fit/>
    </div>
  </div>
}

view ModelSliders() {
  live model = drill.current.model

  <div class="controls">
    <DrillSlider
      name="Nozzle speed"
      reading="{@model.speed.to_fixed(1)} m/s"
      reading_id="speed"
      min={lowest_speed}
      max={highest_speed}
      step="0.1"
      setting={@model.speed}
      on.slide={drill.preview(it => it.model.speed = value)}
    />
    <DrillSlider
      name="Drag"
      reading="{(@model.drag * 100.0).to_fixed(2)}% a meter"
      reading_id="drag"
      min={lowest_drag}
      max={highest_drag}
      step="0.0001"
      setting={@model.drag}
      on.slide={drill.preview(it => it.model.drag = value)}
    />
  </div>
}

view Fit() {
  live best = best_fit(drill.throws)
  live is_fitted = @best == drill.current.model

  fn apply() {
    model = @best else return
    drill.change(it => it.model = model)
  }

  <div class="row">
    <button disabled={@best is none or @is_fitted} on.click={apply()}>"Fit to the throws"</button>
    <span id="fit" role="status">
      if @best is none {
        "A fit needs two throws at different tilts or winds."
      } else {
        "Typical error {typical_error(drill.current.model, drill.throws).to_fixed(1)} m. "
        if @is_fitted { "This is the fitted model." } else { "This isn't the fitted model." }
      }
    </span>
  </div>
  if @best is some(best) and is_strained(best) {
    <p class="alert warning">"These throws push the model to its limits. Check them for a slip."</p>
  }
}
