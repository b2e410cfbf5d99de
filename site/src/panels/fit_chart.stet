// Distance against tilt, with a dot for each measured throw and the model's curve for its wind.
import ../rules/fitting { Throw }
import ../rules/flight { Jet, Model }
import ../rules/units { Degrees }
import ../wording

const left = 46.0
const right = 500.0
const top = 18.0
const bottom = 218.0

data Sample { tilt: F64, distance: F64 }
data Curve { jet: Jet, name: Text, samples: List<Sample> }
data Axes { lowest_tilt: Int, longest: Int }

fn Axes.x(self, tilt: F64) -> F64 {
  left + (right - left) * (tilt - F64(@lowest_tilt)) / F64(90 - @lowest_tilt)
}

fn Axes.y(self, distance: F64) -> F64 { bottom - (bottom - top) * distance / F64(@longest) }

// Water that's blown back behind the nozzle is left off the chart.
fn curve(throw: Throw, model: Model, lowest_tilt: Int) -> Curve {
  (jet, name) = (throw.jet(model), wording.wind_name(throw.tailwind).lower_ascii())
  var samples = List<Sample>()
  for tilt in lowest_tilt..=90 by 3 {
    samples.push(Sample { tilt: F64(tilt), distance: jet.throw(Degrees(tilt)) })
  }

  Curve { jet, name, samples: samples.filter(sample => sample.distance >= 0.0) }
}

pub view FitChart(model: Model, throws: List<Throw>) {
  live lowest_tilt = if throws.any(throw => throw.tilt < 0) { -45 } else { 0 }
  live conditions = Map.of(throws, throw => ((throw.tailwind, throw.height), throw))
  live curves = @conditions.values().map(throw => curve(throw, model, @lowest_tilt))

  distances = @curves.flat_map(it => it.samples.map(sample => sample.distance))
    + throws.map(throw => F64(throw.distance))
  step = 5 * ((distances.max() else 80.0) / 20.0).ceil().to_int_clamped(1, 1000)
  axes = Axes { lowest_tilt: @lowest_tilt, longest: step * 4 }

  <svg
    id="chart"
    viewBox="0 0 520 254"
    role="img"
    aria-label="Measured and modeled distance by tilt"
  >
    <Grid axes={axes}/>
    for i, it in @curves key i {
      <g class="series-{i % 4}">
        <Line curve={it} axes={axes}/>
        for j, throw in throws.filter(throw => throw.jet(model) == it.jet) key j {
          <circle cx={axes.x(F64(throw.tilt))} cy={axes.y(F64(throw.distance))} r="4.5"/>
        }
      </g>
    }
  </svg>
}

view Grid(axes: Axes) {
  for meters in List.filled_by(5, i => axes.longest * i / 4) {
    <path class="grid" d="M{left} {axes.y(F64(meters))}H{right}"/>
    <text class="distance" x={left - 8.0} y={axes.y(F64(meters)) + 4.0}>"{meters} m"</text>
  }
  for tilt in axes.lowest_tilt..=90 by 15 {
    <text x={axes.x(F64(tilt))} y={bottom + 16.0}>"{tilt}°"</text>
  }
  <text x={(left + right) / 2.0} y={bottom + 33.0}>
    "Distance by tilt. Dots are measured, and lines are the model."
  </text>
}

view Line(curve: Curve, axes: Axes) {
  <polyline points={curve.samples.map(it => "{axes.x(it.tilt)},{axes.y(it.distance)}").join(" ")}/>
  if curve.samples.max_by(sample => sample.distance) is some(peak) {
    <text class="name" x={max(axes.x(peak.tilt), left + 45.0)} y={axes.y(peak.distance) - 9.0}>
      {curve.name}
    </text>
  }
}
