import ../totals { Totals }
import ./chosen
import ./event_lists { EventLists }
import ./months { Months }
import ./period_panel { PeriodPanel }
import ./rates { Rates }

pub view PatternsScreen() {
  <header class="masthead">
    <hgroup>
      <h1>"Patterns"</h1>
      <p>"Which work gets heard, going by the pairings that you've confirmed."</p>
    </hgroup>
    <Totals reports={chosen.figures.reports} piles={chosen.figures.piles}/>
  </header>
  <div class="choosing"><PeriodPanel/><Months/></div>
  <Rates/>
  <EventLists/>
}
