// Where an instructor sets things up.
import widgets/tabs
import ./calibration { Calibration }
import ./ground { ObstacleEditor }
import ./truck { TruckEditor }

table Topic | title: Str {
  model     | "Fit the model"
  truck     | "Truck setup"
  obstacles | "Obstacles"
}

// This is kept outside the view, which goes during a test.
var topic = Topic.model

pub view Desk() {
  <section class="card stack" aria-label="For the instructor">
    <tabs.Tabs
      id="desk"
      aria-label="Settings"
      items={Topic.all}
      selected={@topic}
      on.select={@topic = value}
    >
      view label(tab) { {tab.title} }
    </tabs.Tabs>
    <tabs.Panel id="desk" class="stack">
      match @topic {
        :model => <Calibration/>
        :truck => <TruckEditor/>
        :obstacles => <ObstacleEditor/>
      }
    </tabs.Panel>
  </section>
}
