import ./panels/readouts { Readouts, Verdict }
import ./panels/weather { WeatherControls }
import ./picture/dragging
import ./picture/stage { Stage }

view Page() {
  <main on.keydown.escape={dragging.cancel()}>
    <header class="row">
      <hgroup>
        <h1>"Water Stream Reach"</h1>
        <p>
          "Drag the crosshair, the truck or the fuselage, and see what the wind does to the stream."
        </p>
      </hgroup>
    </header>
    <Verdict/>
    <Stage/>
    <div class="controls"><WeatherControls/></div>
    <Readouts/>
  </main>
}
