// Every event, with the reports that were counted as that one event.
import ../desk
import ../rules/clock { Span }

data Line { title: Text, when: Span, cases: List<Size> }

fn unexplained_lines() -> List<Line> {
  desk.mysteries.map(it => Line { title: it.sound.label, when: it.when, cases: it.cases })
}

fn traced_lines() -> List<Line> {
  desk.traced.map(it => {
    run = desk.book.runs.get(it.run) else panic("a confirmed run is always in the log")
    Line { title: desk.book.activity(run.activity).name, when: run.span, cases: it.cases }
  })
}

pub view EventLists() {
  <div class="halves">
    <section class="sheet-of-paper is-unexplained">
      <Events title="Unexplained" lines={unexplained_lines()}>
        "Reports of the same sound, at times that overlap, count as one event. "
        "One time that ends as another begins doesn't overlap it."
      </Events>
    </section>
    <section class="sheet-of-paper is-paired">
      <Events title="Traced to the site" lines={traced_lines()}>
        "Reports that are paired with the same run count as one event."
      </Events>
    </section>
  </div>
}

view Events(title: Str, lines: [Line], children: view()) {
  reports = lines.sum(line => line.cases.size).with_noun("report", "reports")

  <hgroup>
    <h2>"{title}: {lines.size.with_noun("event", "events")} from {reports}"</h2>
    <p>children()</p>
  </hgroup>
  <ul class="list">
    for index, line in lines.sorted_by(it => -it.when.from) key index {
      <li>
        <div><strong>{line.title}</strong><small>{line.when.full_text()}</small></div>
        <p class="reporters">
          for position in line.cases {
            case = desk.book.cases.get(position) else continue
            <a href="?report={position + 1}">{desk.book.home(case.report.home).resident}</a>
          }
        </p>
      </li>
    }
  </ul>
}
