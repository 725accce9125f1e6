import ./helpers { at, span }
import ./quarry { ann, bo, heard }
import ./wind { Wind }

fn scores(book: Book, report: Report) -> List<Text> {
  candidates(book, report).map(it => "{it.activity.name} {it.points.score()}")
}

test "a score adds up the time, the sound and the distance" {
  found = candidates(quarry.new_book(), heard(ann, :beeps, span(1, "22:00", "23:00")))
  expect found.map(it => it.points) == [
    Points { time: 30, sound: 40, distance: 15, lost_to_wind: 0 },
    Points { time: 20, sound: 40, distance: 20, lost_to_wind: 0 },
  ]
  expect found[1].from_home == Place { bearing: 0, metres: 2000 }
}

test sound_points {
  :same      => 40
  :similar   => 20
  :unknown   => 20
  :different => 0
}

test "a blast is proposed at the very edge of the window, and not a minute beyond" {
  book = quarry.new_book()
  expect scores(book, heard(ann, :thump, span(2, "11:00", "12:00"))) == ["Blast 90"]
  expect scores(book, heard(ann, :thump, span(2, "12:00", "12:00"))) == ["Blast 90"]
  expect scores(book, heard(ann, :thump, span(2, "11:00", "11:59"))).is_empty()
  expect scores(book, heard(ann, :thump, span(2, "12:01", "13:00"))).is_empty()
}

test "the wind can change the order" {
  var book = quarry.new_book()
  report = heard(bo, :beeps, span(1, "22:00", "22:20"))
  expect scores(book, report) == ["Dozer 80", "Trucks 80"]

  // From Bo's home the dozer bears 270 and the trucks 256.
  book.add_readings([Reading { at: at(1, "22:00"), wind: Wind { from: 145, speed: 12 } }])
  expect scores(book, report) == ["Trucks 76", "Dozer 68"]
}

test "no wind puts a source that fits the sound behind one that doesn't" {
  var book = quarry.new_book()
  book.add_readings([Reading { at: at(1, "22:20"), wind: Wind { from: 20, speed: 40 } }])
  expect scores(book, heard(bo, :hum, span(1, "22:20", "23:00"))) == ["Trucks 30", "Dozer 35"]
}

test "wind only ever takes points away" (winds: List<(u8, Wind)>, sound: sounds.Sound) {
  var book = quarry.new_book()
  report = heard(bo, sound, span(1, "22:00", "23:00"))
  in_still_air = candidates(book, report)
  book.add_readings(winds.map(((after, blowing)) => Reading {
    at: at(1, "20:00") + after,
    wind: blowing,
  }))

  in_wind = candidates(book, report)
  expect in_wind.size == 2
  for before in in_still_air {
    after = in_wind.first_where(it => it.id == before.id) else panic("the wind dropped one")
    expect 0 <= before.points.score() - after.points.score() <= 15
  }
}
