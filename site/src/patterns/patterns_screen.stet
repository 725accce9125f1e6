import ../totals { Totals }
import ./event_lists { EventLists }
import ./rates { Rates }

pub view PatternsScreen() {
  <header class="masthead">
    <hgroup>
      <h1>"Patterns"</h1>
      <p>"Which work gets heard, going by the pairings that you've confirmed."</p>
    </hgroup>
    <Totals/>
  </header>
  <Rates/>
  <EventLists/>
}
