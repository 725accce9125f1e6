// What there is to go on when the log doesn't explain a report.
import icons { Icon }
import ../desk

pub view LogStopsShort() {
  <p class="alert warning">
    <span>
      "The log stops short of the end of this window, so it may yet explain the report. "
      <a href="?screen=log">"Bring it up to date"</a> "."
    </span>
  </p>
}

pub view NothingLogged() {
  <section class="nothing-logged">
    <span class="emblem"><Icon name={icons.search_x}/></span>
    <div>
      <h3>"The log has nothing running in this window."</h3>
      <p>
        "That doesn't make the report wrong. It stays in the totals, and at the top of your list."
      </p>
      <ul>
        <li>
          "Ask the shift supervisor about work that wasn't logged, such as repairs or deliveries."
        </li>
        <li>"If the resident is unsure of the time, edit the report to widen its window."</li>
      </ul>
    </div>
  </section>
}

// The other unexplained reports that count as one event with this one.
pub view AlsoHeard(position: Size) {
  mystery =
    desk.mysteries.first_where(it => it.cases.size > 1 and it.cases.has(position)) else return

  <section class="also-heard">
    <h3>"The same sound was reported at the same time, so these count as one event"</h3>
    <ul class="list">
      for other in mystery.cases if other != position {
        report = (desk.book.cases.get(other) else continue).report
        <li>
          <div>
            <a href="?report={other + 1}">{desk.book.home(report.home).resident}</a>
            if not report.words.is_empty() { " “{report.words}”" }
            <small>{report.window.full_text()}</small>
          </div>
        </li>
      }
    </ul>
  </section>
}
