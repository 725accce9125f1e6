import ./helpers { at, span }
import ./quarry { ann, heard }
import ./wind { Reading, Wind }

fn reasons_for_best(report: Report) -> List<Text> {
  best = ranking.candidates(quarry.new_book(), report)[0]
  [for_time(best, report), for_sound(best, report), for_distance(best), for_wind(best)]
}

expect reasons_for_best(heard(ann, :rumble, span(2, "11:00", "13:00"))) == [
  "Logged at 12 pm, inside the window",
  "Could pass for a rumble from a distance",
  "4.0 km N, within its usual 10.0 km",
  "No reading near that time",
]

expect reasons_for_best(heard(ann, :other, span(2, "04:00", "05:00")))[..2]
  == ["Only touches the edge of the window", "Can't be told from the description"]

test "the reasons say which way the wind blew, and when a source is beyond its reach" {
  blast = ranking.candidates(quarry.new_book(), heard(ann, :thump, span(2, "11:00", "13:00")))[0]
  winds = [Wind { from: 0, speed: 9 }, Wind { from: 90, speed: 9 }, Wind { from: 0, speed: 1 }]
  readings = winds.map(blowing => Reading { at: at(2, "12:00"), wind: blowing })
  expect readings.map(reading => for_wind(Candidate { ..blast, reading })) == [
    "9 km/h from the N at 12 pm, towards the home",
    "9 km/h from the E at 12 pm, across the path",
    "Calm at 12 pm",
  ]

  far_off = Candidate { ..blast, from_home: compass.Place { bearing: 0, metres: 12_000 } }
  expect for_distance(far_off) == "12.0 km N, beyond its usual 10.0 km"
}
