import ./helpers { at, span }

fn blowing(time: Str, from: Bearing, speed: Speed) -> Reading {
  Reading { at: at(1, time), wind: Wind { from, speed } }
}

test "a northerly carries a sound from the north, and holds back one from the south" {
  northerly = Wind { from: 0, speed: 12 }
  expect northerly.effect(300) == :towards and northerly.penalty(60) == 0
  expect northerly.effect(61) == :across and northerly.penalty(241) == 4
  expect northerly.effect(120) == :away and northerly.penalty(180) == 12
}

expect Wind { from: 0, speed: 3 }.penalty(180) == 0
expect Wind { from: 0, speed: 4 }.penalty(180) == 4
expect Wind { from: 0, speed: 140 }.penalty(180) == 15

test "of the readings in a span, the kindest to the report is used" {
  readings = [blowing("21:59", 0, 9), blowing("22:00", 180, 9), blowing("23:00", 90, 9)]
  expect reading_for(readings, span(1, "22:00", "23:00"), 0) == readings[2]
}

test "with no reading in the span, the nearest within an hour and a half is used" {
  readings = [blowing("10:00", 0, 9), blowing("12:00", 180, 9)]
  expect reading_for(readings, span(1, "11:10", "11:20"), 0) == readings[1]
  expect reading_for(readings, span(1, "13:30", "14:00"), 0) == readings[1]
  expect reading_for(readings, span(1, "13:31", "14:00"), 0) is none
}
