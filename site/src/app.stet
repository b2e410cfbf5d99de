import ./panels/readouts { Readouts, Verdict }
import ./panels/weather { WeatherControls }
import ./picture/stage { Stage }

view Page() {
  <main>
    <header class="row">
      <hgroup>
        <h1>"Water Stream Reach"</h1>
        <p>"See what the wind does to the stream from a roof nozzle."</p>
      </hgroup>
    </header>
    <Verdict/>
    <Stage/>
    <div class="controls"><WeatherControls/></div>
    <Readouts/>
  </main>
}
