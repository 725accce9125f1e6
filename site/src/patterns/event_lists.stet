// Each event that belongs to the period or has a report in it, with all of its reporters.
import ../desk
import ../rules/clock { Span }
import ../rules/figures
import ./chosen

data Line { title: Text, when: Span, cases: List<Size>, belongs: Bool }

fn is_shown(line: Line) -> Bool {
  line.belongs or line.cases.any(it => figures.has_report(chosen.period, desk.book, it))
}

fn unexplained_lines() -> List<Line> {
  desk.mysteries.map(it => Line {
    title: it.sound.label,
    when: it.when,
    cases: it.cases,
    belongs: figures.has_mystery(chosen.period, it),
  })
}

fn traced_lines() -> List<Line> {
  desk.traced.map(it => {
    run = desk.book.run(it.run)
    Line {
      title: desk.book.activity(run.activity).name,
      when: run.span,
      cases: it.cases,
      belongs: figures.has_traced(chosen.period, desk.book, it),
    }
  })
}

pub view EventLists() {
  <div class="halves">
    <section class="sheet-of-paper is-unexplained">
      <Events
        title="Unexplained"
        events={chosen.figures.mysteries}
        reports={chosen.figures.piles.unexplained.size}
        lines={unexplained_lines()}
      >
        "Reports of the same sound, at times that overlap, count as one event. "
        "One time that ends as another begins doesn't overlap it."
      </Events>
    </section>
    <section class="sheet-of-paper is-paired">
      <Events
        title="Traced to the site"
        events={chosen.figures.traced}
        reports={chosen.figures.piles.paired.size}
        lines={traced_lines()}
      >
        "Reports that are paired with the same run count as one event."
      </Events>
    </section>
  </div>
}

view Events(title: Str, events: Size, reports: Size, lines: [Line], children: view()) {
  <hgroup>
    <h2>
      "{title}: {events.with_noun("event", "events")} from {reports.with_noun("report", "reports")}"
    </h2>
    <p>children()</p>
  </hgroup>
  <ul class="list">
    for index, line in lines.filter(is_shown).sorted_by(it => -it.when.from) key index {
      <li>
        <div>
          <strong>{line.title}</strong>
          <small>{line.when.full_text()}</small>
          if not line.belongs { <span class="badge">"Counted in another period"</span> }
        </div>
        <p class="reporters">
          for position in line.cases {
            case = desk.book.cases.get(position) else continue
            <a href="?report={position + 1}">{desk.book.home(case.report.home).resident}</a>
          }
        </p>
      </li>
    }
  </ul>
}
