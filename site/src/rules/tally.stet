// How often each activity drew complaints when it was running.
import ./book { Book }
import ./period { Period }
import ./records { ActivityId, Case }

// `events` is how many of the runs drew any complaint, however many reports each one drew.
pub data Tally { runs: Int = 0, minutes: Int = 0, events: Int = 0, reports: Int = 0 }

fn is_traced_to(book: Book, case: Case, activity: ActivityId) -> Bool {
  book.runs.get(case.confirmed else return false)?.activity == activity
}

// Runs and reports are counted where they begin, so a run may be in one period and its reports in
// another.
pub fn of(book: Book, activity: ActivityId, period: Period) -> Tally {
  claim result.runs
    == book.runs.count((_, run) => run.activity == activity and period.has(run.span.from))
  claim result.minutes == book.runs.values()
    .sum(run => if run.activity == activity { period.minutes_of(run.span) } else { 0 })
  claim result.events == book.runs.count(
    (id, run) => run.activity == activity
      and period.has(run.span.from)
      and (any case in book.cases { case.confirmed == id })
  )

  claim result.reports == book.cases.count(
    case => period.has(case.report.window.from)
      and any id, run in book.runs { case.confirmed == id and run.activity == activity }
  )

  // However many people complain, an activity never draws complaints more often than it ran.
  claim 0 <= result.events <= result.runs

  Tally {
    runs: book.runs.count((_, run) => run.activity == activity and period.has(run.span.from)),
    minutes: book.runs.values()
      .sum(run => if run.activity == activity { period.minutes_of(run.span) } else { 0 }),
    events: book.runs.count(
      (id, run) => run.activity == activity
        and period.has(run.span.from)
        and book.cases.any(case => case.confirmed == id)
    ),
    reports: book.cases.count(
      case => period.has(case.report.window.from) and is_traced_to(book, case, activity)
    ),
  }
}

// A further report about a run that has already drawn one adds no event.
pub proof fn a_second_report_adds_no_event(
  before: Book,
  after: Book,
  second: Case,
  activity: ActivityId,
  period: Period,
) {
  require identical(after.runs, before.runs) and after.cases == before.cases + [second]
  require before.cases.any(first => first.confirmed == second.confirmed)
  claim of(after, activity, period).events == of(before, activity, period).events
}

// The share of runs that drew complaints. An activity that never ran has none, which isn't zero.
pub fn Tally.share(self) -> F64? {
  if @runs == 0 { none } else { F64(@events) / F64(@runs) }
}

// Rounding never hides a complaint, or a run that drew none.
pub fn Tally.share_text(self, period: Period) -> Text {
  if @runs == 0 {
    return if period == :whole_book { "Never ran" } else { "None began" }
  }

  percent = (@events * 200 + @runs) / (@runs * 2)
  if percent == 0 and @events > 0 { return "<1%" }
  if percent == 100 and @events < @runs { ">99%" } else { "{percent}%" }
}
