// The list of reports, beside the one that's open. A phone shows one or the other.
import icons { Icon }
import ../desk
import ../rules/standing { Standing }
import ../totals { Totals }
import ./case_file { CaseFile }
import ./inbox { Inbox }
import ./report_form { ReportForm }

fn most_pressing() -> Size? {
  [Standing.to_review, :unexplained, :paired].flat_map(it => inbox.newest_first(it)).first()
}

// `number` counts from 1, as the address and the page do.
pub view ReportsScreen(number: Int?) {
  var is_adding = false

  // This is chosen once, so that a report stays open after a decision moves it down the list.
  var suggested = most_pressing() else 0
  live open = if number is some(chosen) {
    Size.of(max(chosen, 0) - 1)
  } else {
    min(@suggested, max(desk.book.cases.size - 1, 0))
  }

  <header class="masthead">
    <hgroup>
      <h1>"Noise reports"</h1>
      <p>"What residents heard, beside what the site was doing."</p>
    </hgroup>
    <Totals reports={desk.book.cases.size} piles={desk.piles}/>
    <button class="primary" on.click={@is_adding = true}>
      <Icon name={icons.plus}/>"New report"
    </button>
  </header>
  if @is_adding { <ReportForm on.close={@is_adding = false}/> }
  <div class="reports" class.has-choice={number is not none or desk.book.cases.is_empty()}>
    <div class="list-side"><Inbox open={@open}/></div>
    <div class="case-side">
      if @open is some(position) and desk.book.cases.get(position) is some(case) {
        <CaseFile key={position} position={position} case={case}/>
      } else if desk.book.cases.is_empty() {
        <FirstSteps/>
      } else {
        <p class="empty">
          "There's no such report. " <a href="?screen=reports">"See all reports"</a>
        </p>
      }
    </div>
  </div>
}

view FirstSteps() {
  <section class="sheet-of-paper">
    <h2>"No reports yet"</h2>
    <ol>
      <li>
        "Put the site's activities "
        <a href="?screen=map">"on the map"</a>
        ", with the sounds that they make."
      </li>
      <li>
        "Type or import what ran, and the wind, " <a href="?screen=log">"in the site log"</a> "."
      </li>
      <li>"Take down each report as it comes. If the log is behind, it can catch up later."</li>
    </ol>
    <p class="muted">"Everything stays in this browser, so download a backup now and then."</p>
  </section>
}
