// A console for a county library's requests. README.md says where everything is.
import icons { Icon }
import widgets/dialog
import widgets/shortcuts
import widgets/tabs
import widgets/toasts
import widgets/tooltips
import ./clock_bar { ClockBar }
import ./console
import ./draft_bar { DraftBar }
import ./focus { Panel }
import ./help { Help, Shortcut }
import ./map/county_map { CountyMap }
import ./map/map_key { MapKey }
import ./map/title_shelf { TitleShelf }
import ./panels/clubs_panel { ClubsPanel }
import ./panels/forecast_panel { ForecastPanel }
import ./panels/line_panel { LinePanel }
import ./panels/log_panel { LogPanel }
import ./panels/plan_panel { PlanPanel }
import ./rules/dispatch
import ./rules/ledger { Ledger }
import ./sim/county { County }
import ./studies/studies { Studies }

// Nothing replaces a title's ledger, which would forget its loans and its counts of passes.
claim never uses Ledger.new except [County.new]

// Outside copies are ordered in just one place, which keeps to the borrowing limit.
claim never uses Ledger.order except [County.borrow]

// Only the manager marks a request, so the year's figures and the studies never have a rush.
claim never uses Ledger.set_rushed except [County.set_rushed, dispatch.outcome_without_marks]
claim never uses County.set_rushed except [console.set_rushed]

// Trying a plan changes neither the running county nor the saved plan. That takes Apply, here or in
// another tab.
claim never uses County.adopt except [console.apply_draft, console.follow_saved_plan]
claim never uses Storage.set except [console.apply_draft]
claim never uses console.apply_draft except [DraftBar]

view Page() {
  var shows_help = false
  var listener = shortcuts.Listener()

  fn run(shortcut: Shortcut) {
    match shortcut {
      :run_or_pause => console.toggle_clock()
      :next_hour => console.step_hour()
      :next_day => console.skip_days(1)
      :next_week => console.skip_days(7)
      :help => @shows_help = true
    }
  }

  <div class="page" on.keydown={if @listener.press(event, help.commands) is some(id) { run(id) }}>
    <header class="top">
      <h1><Icon name={icons.library_big}/>"Books in Transit"</h1>
      <button class="ghost" on.click={@shows_help = true}>
        <Icon name={icons.circle_question_mark}/>"How it works"
      </button>
      <ClockBar/>
    </header>
    <main>
      <div id="console" class="console">
        <section class="sheet county" aria-label="The county">
          <CountyMap/><MapKey/><TitleShelf/>
        </section>
        <SidePanel/>
      </div>
      <DraftBar/>
      <Studies/>
    </main>
    if @shows_help { <Help on.close={@shows_help = false}/> }
    <dialog.ConfirmDialog/>
    <toasts.ToastList/>
    <tooltips.Tooltips/>
  </div>
}

view SidePanel() {
  <aside class="sheet side-panel">
    <tabs.Tabs
      id="panels"
      aria-label="Console"
      items={Panel.all}
      selected={focus.panel}
      on.select={focus.open(value)}
    >
      view label(panel) { {panel.label} }
    </tabs.Tabs>
    <tabs.Panel id="panels" key={focus.panel}>
      match focus.panel {
        :plan => {
          <PlanPanel/>
          <ForecastPanel/>
        }
        :clubs => <ClubsPanel/>
        :log => <LogPanel/>
        :line => <LinePanel title={focus.title}/>
      }
    </tabs.Panel>
  </aside>
}
