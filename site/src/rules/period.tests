import ./helpers { at, days, december, span }

expect Period.between(december(6), december(5)) is none
expect Dates.given(december(6), december(5)) fails BadDates.backwards
expect Dates.given(december(6), none) fails BadDates.missing

test "a period runs from the midnight that begins its first date to the one that ends its last" {
  period = days("2026-12-02", "2026-12-03")
  expect not period.has(at(1, "23:59")) and period.has(at(2, "00:00"))
  expect period.has(at(3, "23:59")) and not period.has(at(4, "00:00"))
}

test "a night shift's time is split at midnight" {
  shift = span(1, "21:00", "04:00")
  expect days("2026-11-30", "2026-11-30").minutes_of(shift) == 0
  expect days("2026-12-01", "2026-12-01").minutes_of(shift) == 3 * 60
  expect days("2026-12-02", "2026-12-31").minutes_of(shift) == 4 * 60
  expect days("2026-12-03", "2026-12-31").minutes_of(shift) == 0
  expect Period.whole_book.minutes_of(shift) == 7 * 60
}

test "a period can reach both ends of the calendar" (minute: Minute) {
  period = days("0000-01-01", "9999-12-31")
  expect period.has(minute) and period.minutes_of(Span { from: minute, to: minute }) == 0
  expect period.title() == "Sat 1 Jan 0 to Fri 31 Dec 9999"
}

expect Period.of_month(time.YearMonth { year: 2028, month: 2 }) == days("2028-02-01", "2028-02-29")

expect Period.whole_book.title() == "The whole book"
expect days("2026-11-01", "2026-11-30").title() == "November 2026"
expect days("2026-12-01", "2026-12-01").title() == "Tue 1 Dec 2026"
expect days("2026-12-01", "2026-12-30").title() == "Tue 1 Dec 2026 to Wed 30 Dec 2026"

expect Period.whole_book.csv_name("register") == "register.csv"

expect days("2026-12-01", "2027-01-05").csv_name("register")
  == "register-2026-12-01-to-2027-01-05.csv"
