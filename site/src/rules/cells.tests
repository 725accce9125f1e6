import ./helpers { clock_time, december }

test "a date has its day first" {
  expect date(each("2026-12-01", "1/12/2026", "01/12/26")) == december(1)
  expect date(each("12/31/2026", "31/11/2026", "1/12/202", "1/12", "")) is none
}

test "a time is read by either clock" {
  expect time_of_day(each("21:05", "21:05:30", "9:05 PM", "9:05:00pm")) == clock_time("21:05")
  expect time_of_day(each("0:00", "12am", "12:00 am")) == clock_time("00:00")
  expect time_of_day("12 pm") == clock_time("12:00")
}

test "what isn't plainly a time is refused" {
  expect time_of_day(each("", "9", "pm", "24:00", "9:5", "9:60", "13 pm", "9:00:xx", "-1:00"))
    is none
}

expect time_of_day("0:30 pm") is none

test "every minute of the day reads back by both clocks" {
  for hour in 0..24 {
    (on_the_dial, half) = match hour {
      0 => (12, "am")
      1..=11 => (hour, "am")
      12 => (12, "pm")
      else => (hour - 12, "pm")
    }

    for minute in 0..60 {
      meant = time.TimeOfDay.of(hour, minute, 0)
      expect time_of_day("{hour}:{minute.zero_pad(2)}:59") == meant
      expect time_of_day("{on_the_dial}:{minute.zero_pad(2)} {half}") == meant
    }
  }
}

test "every date of the century reads back, and no day that a month lacks" {
  for year in 0..100 {
    for month in 1..=12 {
      for day in 1..=31 {
        meant = time.Date.of(2000 + year, month, day)
        expect date("{day}/{month}/{2000 + year}") == meant
        expect date("{day.zero_pad(2)}/{month.zero_pad(2)}/{year.zero_pad(2)}") == meant
      }
    }
  }
}
