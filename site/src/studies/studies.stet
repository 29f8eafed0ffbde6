// The longer looks, under the map. Each does its work only while it's open.
import widgets/tabs
import ./history { History }

table Study | label: Str {
  history   | "Recent weeks"
}

pub view Studies() {
  var open = Study.history

  <section class="sheet studies" aria-label="Studies">
    <tabs.Tabs
      id="studies"
      aria-label="Studies"
      items={Study.all}
      selected={@open}
      on.select={@open = value}
    >
      view label(study) { {study.label} }
    </tabs.Tabs>
    <tabs.Panel id="studies">
      match @open {
        :history => <History/>
      }
    </tabs.Panel>
  </section>
}
