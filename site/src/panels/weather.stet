import ../drill
import ../wording

pub view WeatherControls() {
  live weather = drill.current.weather
  live wind = wording.wind(drill.current.tailwind())

  <label class="slider">
    <span>"Wind" <b id="wind">{@wind}</b></span>
    <input
      type="range"
      aria-label="Wind"
      aria-valuetext={@wind}
      min="-40"
      max="40"
      value={@weather.wind}
      on.input={drill.preview(it => it.weather.wind = value)}
      on.change={drill.settle()}
    />
  </label>
  <label class="slider">
    <span>"Gusts" <b id="gusts">"± {@weather.gust} kt"</b></span>
    <input
      type="range"
      aria-label="Gusts"
      min="0"
      max="15"
      value={@weather.gust}
      on.input={drill.preview(it => it.weather.gust = value)}
      on.change={drill.settle()}
    />
  </label>
}
