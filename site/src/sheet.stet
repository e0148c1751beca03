// The sheet beside the outline, with its different views of the song.
import widgets/tabs
import ./chart { Chart }
import ./cues { Cues }
import ./heading { Heading }
import ./lesson { Lesson }
import ./transport { Mixer }

table View | label: Str {
  chart    | "Rehearsal chart"
  lesson   | "Teach this bar"
  cues     | "Cues"
}

var shown = View.chart

pub view Sheet() {
  <Heading/>
  <div class="choices">
    <tabs.Tabs
      id="views"
      aria-label="View"
      items={View.all}
      selected={@shown}
      on.select={@shown = value}
    >
      view label(choice) { {choice.label} }
    </tabs.Tabs>
    <Mixer/>
  </div>
  <tabs.Panel id="views" class="view">
    match @shown {
      :chart => <Chart/>
      :lesson => <Lesson/>
      :cues => <Cues/>
    }
  </tabs.Panel>
}
