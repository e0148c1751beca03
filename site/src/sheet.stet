// The sheet beside the outline, with its different views of the song.
import widgets/tabs
import ./chart { Chart }
import ./heading { Heading }
import ./lesson { Lesson }

table View | label: Str {
  chart    | "Rehearsal chart"
  lesson   | "Teach this bar"
}

var shown = View.chart

pub view Sheet() {
  <Heading/>
  <tabs.Tabs
    id="views"
    class="views"
    aria-label="View"
    items={View.all}
    selected={@shown}
    on.select={@shown = value}
  >
    view label(choice) { {choice.label} }
  </tabs.Tabs>
  <tabs.Panel id="views" class="view">
    match @shown {
      :chart => <Chart/>
      :lesson => <Lesson/>
    }
  </tabs.Panel>
}
