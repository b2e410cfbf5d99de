import ../drill
import ../wording
import ./slider { Slider, whole }

pub view WeatherControls() {
  live weather = drill.current.weather
  live wind = wording.wind(drill.current.tailwind())

  <label class="slider">
    <span>"Wind" <b id="wind">{@wind}</b></span>
    <Slider
      aria-label="Wind"
      aria-valuetext={@wind}
      min="-40"
      max="40"
      setting={F64(@weather.wind)}
      on.slide={drill.preview(it => it.weather.wind = whole(value))}
      on.settle={drill.settle()}
      on.cancel={drill.abandon()}
    />
  </label>
  <label class="slider">
    <span>"Gusts" <b id="gusts">"± {@weather.gust} kt"</b></span>
    <Slider
      aria-label="Gusts"
      min="0"
      max="15"
      setting={F64(@weather.gust)}
      on.slide={drill.preview(it => it.weather.gust = whole(value))}
      on.settle={drill.settle()}
      on.cancel={drill.abandon()}
    />
  </label>
}
