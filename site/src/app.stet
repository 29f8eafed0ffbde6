import icons { Icon }
import ./clock_bar { ClockBar }
import ./map/county_map { CountyMap }

view Page() {
  <div class="page">
    <header class="top">
      <h1><Icon name={icons.library_big}/>"Books in Transit"</h1>
      <ClockBar/>
    </header>
    <main>
      <section class="sheet county" aria-label="The county"><CountyMap/></section>
    </main>
  </div>
}
