import ./helpers { clock_time, december, span }

test "a rough time just after midnight reaches back into the day before" {
  rough = RoughTime.around(clock_time("00:10"), :rough)
  expect rough.window(december(2)) == span(1, "23:40", "00:40")
  expect describing(span(1, "23:40", "00:40")) == (december(2), rough)
}

test "a night belongs to the day when it began" {
  expect RoughTime.during(:night).window(december(1)) == span(1, "22:00", "06:00")
  expect RoughTime.during(:small_hours).window(december(1)) == span(1, "00:00", "06:00")
}

test "describing a window never moves it" (date: time.Date, rough: RoughTime) {
  window = rough.window(date) else return
  (described_date, described) = describing(window)
  expect described.window(described_date) == window
}
