import ./helpers { span }
import ./quarry { ann, heard }

fn reasons_for_best(report: Report) -> List<Text> {
  best = ranking.candidates(quarry.new_book(), report)[0]
  [for_time(best, report), for_sound(best, report), for_distance(best), for_wind(best)]
}

expect reasons_for_best(heard(ann, :rumble, span(2, "11:00", "13:00"))) == [
  "Logged at 12 pm, inside the window",
  "Could pass for a rumble from a distance",
  "4.0 km N, within its usual 10.0 km",
  "No reading near that time",
]

expect reasons_for_best(heard(ann, :other, span(2, "04:00", "05:00")))[..2]
  == ["Only touches the edge of the window", "Can't be told from the description"]
