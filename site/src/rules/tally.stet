// How often each activity drew complaints when it was running.
import ./book { Book }
import ./records { ActivityId, Case }

// `events` is how many of the runs drew any complaint, however many reports each one drew.
pub data Tally { runs: Int = 0, minutes: Int = 0, events: Int = 0, reports: Int = 0 }

fn is_traced_to(book: Book, case: Case, activity: ActivityId) -> Bool {
  book.runs.get(case.confirmed else return false)?.activity == activity
}

pub fn of(book: Book, activity: ActivityId) -> Tally {
  claim result.runs == book.runs.count((_, run) => run.activity == activity)
  claim result.events == book.runs.count(
    (id, run) => run.activity == activity and (any case in book.cases { case.confirmed == id })
  )

  claim result.reports == book.cases.count(case => any id, run in book.runs {
    case.confirmed == id and run.activity == activity
  })

  // However many people complain, an activity never draws complaints more often than it ran.
  claim 0 <= result.events <= result.runs

  Tally {
    runs: book.runs.count((_, run) => run.activity == activity),
    minutes: book.runs.values()
      .sum(run => if run.activity == activity { run.span.minutes() } else { 0 }),
    events: book.runs.count(
      (id, run) => run.activity == activity and book.cases.any(case => case.confirmed == id)
    ),
    reports: book.cases.count(case => is_traced_to(book, case, activity)),
  }
}

// A further report about a run that has already drawn one adds no event.
pub proof fn a_second_report_adds_no_event(
  before: Book,
  after: Book,
  second: Case,
  activity: ActivityId,
) {
  require identical(after.runs, before.runs) and after.cases == before.cases + [second]
  require before.cases.any(first => first.confirmed == second.confirmed)
  claim of(after, activity).events == of(before, activity).events
}

// The share of runs that drew complaints. An activity that never ran has none, which isn't zero.
pub fn Tally.share(self) -> F64? {
  if @runs == 0 { none } else { F64(@events) / F64(@runs) }
}

// Rounding never hides a complaint, or a run that drew none.
pub fn Tally.share_text(self) -> Text {
  if @runs == 0 { return "Never ran" }
  percent = (@events * 200 + @runs) / (@runs * 2)
  if percent == 0 and @events > 0 { return "<1%" }
  if percent == 100 and @events < @runs { ">99%" } else { "{percent}%" }
}
