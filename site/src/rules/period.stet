// The stretch of the calendar that Patterns reports on.
import time
import ./clock { Minute, Span, day }

// Both dates are included.
pub data Dates { first: time.Date, last: time.Date } where first <= last

pub table BadDates | message: Str {
  missing          | "Give a first and a last date."
  backwards        | "The last date can't be before the first."
}

// The dates in a form's two fields, either of which may be blank.
pub fn Dates.given(first: time.Date?, last: time.Date?) -> Dates {
  claim succeeds == (first is some(from) and last is some(to) and from <= to)
  claim if succeeds { first == result.first and last == result.last }

  (some(from), some(to)) = (first, last) else fail BadDates.missing
  if to < from { fail BadDates.backwards }
  Dates { first: from, last: to }
}

pub type Period = whole_book | dates(Dates)

pub fn Period.between(first: time.Date, last: time.Date) -> Period? {
  claim (result is none) == (last < first)
  claim if result is some(period) {
    period is :dates(chosen) and chosen.first == first and chosen.last == last
  }

  Period.dates(Dates.given(first, last) catch _ { return none })
}

pub fn Period.of_month(month: time.YearMonth) -> Period {
  claim every minute: Minute {
    result.has(minute) == (clock.date_of(minute).year_month() == month)
  }

  :dates(Dates { first: month.first_day(), last: month.last_day() })
}

// The midnight that begins the first date, and the one that ends the last.
fn Dates.start(self) -> Int { clock.midnight(@first) }
fn Dates.end(self) -> Int { clock.midnight(@last) + day }

pub fn Period.has(self, minute: Int) -> Bool {
  claim if self == :whole_book { result }
  claim if self is :dates(dates) and Minute.of(minute) is some(at) {
    result == (dates.first <= clock.date_of(at) <= dates.last)
  }

  :dates(chosen) = self else return true
  chosen.start() <= minute < chosen.end()
}

// How much of a span's length falls inside the period.
pub fn Period.minutes_of(self, span: Span) -> Int {
  claim result == range_list(span.from, span.to).count(minute => @has(minute))

  :dates(chosen) = self else return span.minutes()
  proof count_between(span.from, span.to, chosen.start(), chosen.end(), minute => @has(minute))
  max(0, min(span.to, chosen.end()) - max(span.from, chosen.start()))
}

proof fn count_between(from: Int, to: Int, start: Int, end: Int, is_inside: fn(Int) -> Bool) {
  require every it in from..to { is_inside(it) == (start <= it < end) }
  claim range_list(from, to).count(is_inside) == max(0, min(to, end) - max(from, start))
  decreases to - from

  if from < to { count_between(from, to - 1, start, end, is_inside) }
}

// As in "December 2026".
pub fn month_text(month: time.YearMonth) -> Text {
  "{time.month_names[month.month - 1]} {month.year}"
}

// As in "December 2026", or "Fri 1 Jan 2027 to Wed 31 Mar 2027".
pub fn Period.title(self) -> Text {
  :dates(chosen) = self else return "The whole book"
  month = chosen.first.year_month()
  if self == Period.of_month(month) { return month_text(month) }
  first = clock.date_text(clock.midnight(chosen.first))
  if chosen.first == chosen.last { return first }
  "{first} to {clock.date_text(clock.midnight(chosen.last))}"
}

pub fn Period.csv_name(self, stem: Str) -> Text {
  :dates(chosen) = self else return "{stem}.csv"
  "{stem}-{chosen.first}-to-{chosen.last}.csv"
}
