// The longer looks, under the map. Each does its work only while it's open.
import widgets/tabs
import ./copies_table { CopiesTable }
import ./history { History }
import ./trade_offs { TradeOffs }
import ./van_advice { VanAdvice }

table Study | label: Str {
  history   | "Recent weeks"
  vans      | "Van days"
  pickup    | "Pickup periods"
  passes    | "Passing over"
  gathering | "Club sets"
  borrowing | "Borrowing"
  copies    | "Every copy"
}

pub view Studies() {
  var open = Study.history

  <section class="sheet studies" aria-label="Studies">
    <tabs.Tabs
      id="studies"
      aria-label="Studies"
      items={Study.all}
      selected={@open}
      on.select={@open = value}
    >
      view label(study) { {study.label} }
    </tabs.Tabs>
    <tabs.Panel id="studies">
      match @open {
        :history => <History/>
        :vans => <VanAdvice/>
        :pickup => <TradeOffs trade_off={:pickup}/>
        :passes => <TradeOffs trade_off={:passes}/>
        :gathering => <TradeOffs trade_off={:gathering}/>
        :borrowing => <TradeOffs trade_off={:borrowing}/>
        :copies => <CopiesTable/>
      }
    </tabs.Panel>
  </section>
}
