// The sliders for the wind and its gusts.
import ../drill
import ../wording
import ./drill_slider { DrillSlider }
import ./slider { whole }

pub view WeatherControls() {
  live weather = drill.current.weather
  live wind = wording.wind(drill.current.tailwind())

  <DrillSlider
    name="Wind"
    reading={@wind}
    reading_id="wind"
    aria-valuetext={@wind}
    min="-40"
    max="40"
    setting={F64(@weather.wind)}
    on.slide={drill.preview(it => it.weather.wind = whole(value))}
  />
  <DrillSlider
    name="Gusts"
    reading="± {@weather.gust} kt"
    reading_id="gusts"
    min="0"
    max="15"
    setting={F64(@weather.gust)}
    on.slide={drill.preview(it => it.weather.gust = whole(value))}
  />
}
