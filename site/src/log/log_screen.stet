import widgets/tabs
import ./readings { Readings }
import ./runs { Runs }

table Part | label: Str {
  runs     | "Machinery and blasts"
  wind     | "Wind"
}

pub view LogScreen() {
  var part = Part.runs

  <header class="masthead">
    <hgroup>
      <h1>"Site log"</h1>
      <p>"Every report is checked against this, and again whenever it changes."</p>
    </hgroup>
  </header>
  <section class="sheet-of-paper">
    <tabs.Tabs
      id="log"
      aria-label="Logs"
      items={Part.all}
      selected={@part}
      on.select={@part = value}
    >
      view label(item) { {item.label} }
    </tabs.Tabs>
    <tabs.Panel id="log">
      match @part {
        :runs => <Runs/>
        :wind => <Readings/>
      }
    </tabs.Panel>
  </section>
}
