// Where an instructor sets things up.
import widgets/tabs
import ../drill
import ./calibration { Calibration }
import ./ground { ObstacleEditor }
import ./truck { TruckEditor }

table Topic | title: Str {
  model     | "Fit the model"
  truck     | "Truck setup"
  obstacles | "Obstacles"
}

// This is kept outside the view, which goes during a test.
var topic = Topic.model

// A slider that goes in the middle of a slide is never let go, so its preview would stay on show.
fn open(chosen: Topic) {
  @topic = chosen
  drill.abandon()
}

pub view Desk() {
  <section class="card stack" aria-label="For the instructor">
    <tabs.Tabs
      id="desk"
      aria-label="Settings"
      items={Topic.all}
      selected={@topic}
      on.select={open(value)}
    >
      view label(tab) { {tab.title} }
    </tabs.Tabs>
    <tabs.Panel id="desk" class="stack">
      match @topic {
        :model => <Calibration/>
        :truck => <TruckEditor/>
        :obstacles => <ObstacleEditor/>
      }
    </tabs.Panel>
  </section>
}
