// The stretch of the calendar that Patterns reports on.
import time
import ./clock { Minute, Span, day }

// Both dates are included.
pub data Dates { first: time.Date, last: time.Date } where first <= last

pub type Period = whole_book | dates(Dates)

pub fn Period.between(first: time.Date, last: time.Date) -> Period? {
  claim (result is none) == (last < first)
  claim if result is some(period) {
    period is :dates(chosen) and chosen.first == first and chosen.last == last
  }

  if last < first { none } else { Period.dates(Dates { first, last }) }
}

pub fn Period.of_month(month: time.YearMonth) -> Period {
  :dates(Dates { first: month.first_day(), last: month.last_day() })
}

// The midnight that begins the first date, and the one that ends the last.
fn Dates.start(self) -> Int { clock.midnight(@first) }
fn Dates.end(self) -> Int { clock.midnight(@last) + day }

pub fn Period.has(self, minute: Minute) -> Bool {
  claim result == match self {
    :whole_book => true
    :dates(chosen) => chosen.first <= clock.date_of(minute) <= chosen.last
  }

  :dates(chosen) = self else return true
  chosen.start() <= minute < chosen.end()
}

// How much of a span's length falls inside the period.
pub fn Period.minutes_of(self, span: Span) -> Int {
  :dates(chosen) = self else return span.minutes()
  max(0, min(span.to, chosen.end()) - max(span.from, chosen.start()))
}

// As in "December 2026".
pub fn month_text(month: time.YearMonth) -> Text {
  "{time.month_names[month.month - 1]} {month.year}"
}

// As in "December 2026", or "Fri 1 Jan 2027 to Wed 31 Mar 2027".
pub fn Period.title(self) -> Text {
  :dates(chosen) = self else return "The whole book"
  month = chosen.first.year_month()
  if self == Period.of_month(month) { return month_text(month) }
  first = clock.date_text(clock.midnight(chosen.first))
  if chosen.first == chosen.last { return first }
  "{first} to {clock.date_text(clock.midnight(chosen.last))}"
}

pub fn Period.csv_name(self, stem: Str) -> Text {
  :dates(chosen) = self else return "{stem}.csv"
  "{stem}-{chosen.first}-to-{chosen.last}.csv"
}
