import icons { Icon }
import widgets/toasts
import widgets/tooltips
import ./panels/forecast_panel { ForecastPanel }
import ./panels/plan_panel { PlanPanel }
import ./map/map_key { MapKey }
import ./clock_bar { ClockBar }
import ./map/county_map { CountyMap }

view Page() {
  <div class="page">
    <header class="top">
      <h1><Icon name={icons.library_big}/>"Books in Transit"</h1>
      <ClockBar/>
    </header>
    <main>
      <div class="console">
        <section class="sheet county" aria-label="The county"><CountyMap/><MapKey/></section>
        <aside class="sheet side-panel"><PlanPanel/><ForecastPanel/></aside>
      </div>
    </main>
    <toasts.ToastList/>
    <tooltips.Tooltips/>
  </div>
}
