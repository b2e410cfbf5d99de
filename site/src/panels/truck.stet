// The truck's own figures.
import ../drill

pub view TruckEditor() {
  live truck = drill.current.truck

  <div class="fields">
    <label>
      "Nozzle height (m)"
      <input
        aria-label="Nozzle height (m)"
        id="nozzle-height"
        inputmode="decimal"
        value={@truck.nozzle_height}
        on.change={drill.change(it => it.truck.nozzle_height = value)}
      />
      <small>"Above the ground, from 3 to 15."</small>
    </label>
    <label>
      "Lowest tilt (°)"
      <input
        aria-label="Lowest tilt (°)"
        id="lowest-tilt"
        value={@truck.lowest_tilt}
        on.change={drill.change(it => it.truck.lowest_tilt = value)}
      />
      <small>"From -45 to 0, which is level."</small>
    </label>
    <label>
      "Highest tilt (°)"
      <input
        aria-label="Highest tilt (°)"
        id="highest-tilt"
        inputmode="decimal"
        value={@truck.highest_tilt}
        on.change={drill.change(it => it.truck.highest_tilt = value)}
      />
      <small>"From 0 to 85."</small>
    </label>
    <label>
      "Water in the tank (L)"
      <input
        aria-label="Water in the tank (L)"
        id="tank"
        inputmode="numeric"
        value={@truck.tank}
        on.change={drill.change(it => it.truck.tank = value)}
      />
      <small>"Up to 20000."</small>
    </label>
    <label>
      "Flow (L/min)"
      <input
        aria-label="Flow (L/min)"
        id="flow"
        inputmode="numeric"
        value={@truck.flow}
        on.change={drill.change(it => it.truck.flow = value)}
      />
      <small>"From 100 to 10000. It sets the water time, but not the reach."</small>
    </label>
  </div>
}
