import ./helpers { clock_time, december }

test "a run is a moment, a shift or several days" {
  (first, six) = (december(1), clock_time("06:00"))
  expect span(first, six, none, none).minutes() == 0
  expect span(first, six, clock_time("05:00"), none).minutes() == 23 * 60
  expect span(first, six, six, december(3)).minutes() == 48 * 60
}

test "times that don't make sense are refused" {
  (second, six) = (december(2), clock_time("06:00"))
  expect span(second, six, six, none) fails Muddle.same_times
  expect span(second, six, none, december(3)) fails Muddle.no_end_time
  expect span(second, six, clock_time("05:00"), second) fails Muddle.backwards
}
