import icons { Icon }
import widgets/dialog
import widgets/tabs
import widgets/toasts
import widgets/tooltips
import ./focus { Panel }
import ./map/title_shelf { TitleShelf }
import ./panels/clubs_panel { ClubsPanel }
import ./panels/forecast_panel { ForecastPanel }
import ./panels/line_panel { LinePanel }
import ./panels/log_panel { LogPanel }
import ./panels/plan_panel { PlanPanel }
import ./map/map_key { MapKey }
import ./clock_bar { ClockBar }
import ./map/county_map { CountyMap }
import ./studies/studies { Studies }

view Page() {
  <div class="page">
    <header class="top">
      <h1><Icon name={icons.library_big}/>"Books in Transit"</h1>
      <ClockBar/>
    </header>
    <main>
      <div id="console" class="console">
        <section class="sheet county" aria-label="The county">
          <CountyMap/><MapKey/><TitleShelf/>
        </section>
        <SidePanel/>
      </div>
      <Studies/>
    </main>
    <dialog.ConfirmDialog/>
    <toasts.ToastList/>
    <tooltips.Tooltips/>
  </div>
}

view SidePanel() {
  <aside class="sheet side-panel">
    <tabs.Tabs
      id="panels"
      aria-label="Console"
      items={Panel.all}
      selected={focus.panel}
      on.select={focus.open(value)}
    >
      view label(panel) { {panel.label} }
    </tabs.Tabs>
    <tabs.Panel id="panels">
      match focus.panel {
        :plan => {
          <PlanPanel/>
          <ForecastPanel/>
        }
        :clubs => <ClubsPanel/>
        :log => <LogPanel/>
        :line => <LinePanel title={focus.title}/>
      }
    </tabs.Panel>
  </aside>
}
