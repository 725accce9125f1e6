// Each event that belongs to the period or has a report in it, with all of its reporters.
import ../desk
import ../rules/clock { Span }
import ../rules/figures
import ./chosen

data ListedEvent { title: Text, when: Span, cases: List<Size>, belongs: Bool }

fn is_shown(item: ListedEvent) -> Bool {
  item.belongs or item.cases.any(it => figures.has_report(chosen.period, desk.book, it))
}

fn unexplained_events() -> List<ListedEvent> {
  desk.mysteries.map(it => ListedEvent {
    title: it.sound.label,
    when: it.when,
    cases: it.cases,
    belongs: figures.has_mystery(chosen.period, it),
  })
}

fn traced_events() -> List<ListedEvent> {
  desk.traced.map(it => {
    run = desk.book.run(it.run)
    ListedEvent {
      title: desk.book.activity(run.activity).name,
      when: run.span,
      cases: it.cases,
      belongs: figures.has_traced(chosen.period, desk.book, it),
    }
  })
}

pub view EventLists() {
  <div class="halves">
    <section class="sheet-of-paper is-unexplained">
      <Events
        title="Unexplained"
        events={chosen.figures.mysteries}
        reports={chosen.figures.piles.unexplained.size}
        listed={unexplained_events()}
      >
        "Reports of the same sound, at times that overlap, count as one event. "
        "One time that ends as another begins doesn't overlap it."
      </Events>
    </section>
    <section class="sheet-of-paper is-paired">
      <Events
        title="Traced to the site"
        events={chosen.figures.traced}
        reports={chosen.figures.piles.paired.size}
        listed={traced_events()}
      >
        "Reports that are paired with the same run count as one event."
      </Events>
    </section>
  </div>
}

view Events(title: Str, events: Size, reports: Size, listed: [ListedEvent], children: view()) {
  <hgroup>
    <h2>
      "{title}: {events.with_noun("event", "events")} from {reports.with_noun("report", "reports")}"
    </h2>
    <p>children()</p>
  </hgroup>
  <ul class="list">
    for index, item in listed.filter(is_shown).sorted_by(it => -it.when.from) key index {
      <li>
        <div>
          <strong>{item.title}</strong>
          <small>{item.when.full_text()}</small>
          if not item.belongs { <span class="badge">"Counted in another period"</span> }
        </div>
        <p class="reporters">
          for position in item.cases {
            case = desk.book.cases.get(position) else continue
            <a href="?report={position + 1}">{desk.book.home(case.report.home).resident}</a>
          }
        </p>
      </li>
    }
  </ul>
}
