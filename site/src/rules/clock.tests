import ./helpers { at, span }

test "spans overlap if they share even one minute" {
  window = span(1, "22:00", "23:00")
  expect window.overlaps(span(1, "18:00", "22:00"))
  expect window.overlaps(span(1, "23:00", "23:00"))
  expect not window.overlaps(span(1, "18:00", "21:59"))
  expect not window.overlaps(span(1, "23:01", "23:01"))
  expect not window.overlaps(span(2, "22:00", "23:00"))
}

test "a night shift ends on the next day" {
  shift = span(1, "22:00", "06:05")
  expect shift.to == at(2, "06:05")
  expect shift.times_text() == "10 pm to 6:05 am"
  expect shift.full_text() == "Tue 1 Dec 2026, 10 pm to Wed 2 Dec, 6:05 am"
  expect length_text(shift.minutes()) == "8 h 5 min"
}

test "a span of a day or more always gives its dates" {
  days = Span { from: at(1, "06:00"), to: at(3, "07:00") }
  expect days.times_text() == "Tue 1 Dec 2026, 6 am to Thu 3 Dec, 7 am"
}

expect time_text(at(1, "00:00")) == "12 am"
expect time_text(at(1, "12:30")) == "12:30 pm"
expect span(1, "13:05", "13:05").full_text() == "Tue 1 Dec 2026, 1:05 pm"

test "a run whose end date has the wrong year doesn't pass for one night" {
  expect Span { from: at(7, "22:00"), to: at(8, "06:00") + 365 * day }.full_text()
    == "Mon 7 Dec 2026, 10 pm to Wed 8 Dec 2027, 6 am"
}
