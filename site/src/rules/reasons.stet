// Says in words what each part of a candidate's score rests on.
import ./clock
import ./compass
import ./ranking { Candidate }
import ./records { Report }

pub fn for_time(candidate: Candidate, report: Report) -> Text {
  (span, window) = (candidate.run.span, report.window)
  if span.minutes() == 0 {
    return "Logged at {clock.time_text(span.from)}, inside the window"
  }

  shared = span.shared_with(window).minutes()
  if shared == window.minutes() { return "Running for the whole window" }
  if shared == 0 { return "Only touches the edge of the window" }
  "Running for {clock.length_text(shared)} of the {clock.length_text(window.minutes())} window"
}

pub fn for_sound(candidate: Candidate, report: Report) -> Text {
  heard = report.sound.in_a_sentence
  match candidate.likeness {
    :same => "Known for {heard}"
    :similar => "Could pass for {heard} from a distance"
    :unknown => "Can't be told from the description"
    :different => "Not known for {heard}"
  }
}

pub fn for_distance(candidate: Candidate) -> Text {
  reach = candidate.activity.reach
  side = if candidate.from_home.metres <= reach { "within" } else { "beyond" }
  "{candidate.from_home.summary()}, {side} its usual {compass.km_text(reach)}"
}

pub fn for_wind(candidate: Candidate) -> Text {
  reading = candidate.reading else return "No reading near that time"
  measured = "{reading.wind.summary()} at {clock.time_text(reading.at)}"
  match reading.wind.effect(candidate.from_home.bearing) {
    :calm => "Calm at {clock.time_text(reading.at)}"
    :towards => "{measured}, towards the home"
    :across => "{measured}, across the path"
    :away => "{measured}, away from the home"
  }
}
