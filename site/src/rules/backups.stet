// Reads a backup, which may have been edited by hand. The book's type keeps most of its rules as
// it's read. The rest are checked here, since a browser's own copy shouldn't be locked for them.
import json
import ./book { Book }
import ./clock { Minute }

pub data Flaw { message: Text }

spec fn is_as_the_page_keeps_it(kept: Book) -> Bool {
  has_no_run_twice = every a, first in kept.runs {
    every b, second in kept.runs { a == b or not book.is_same_event(first, second) }
  }

  has_no_reading_twice = every j in 0..kept.readings.size {
    every i in 0..j { kept.readings[i].at != kept.readings[j].at }
  }

  has_no_long_window = every case in kept.cases {
    case.report.window.to - case.report.window.from < 24 * 60
  }

  has_no_run_twice and has_no_reading_twice and has_no_long_window
}

pub fn restore(text: Str) -> Book {
  claim if succeeds { is_as_the_page_keeps_it(result) }

  restored = json.try_decode<Book>(text)
    else fail Flaw { message: "That file isn't an Earshot backup, or it's damaged." }

  look_over(restored)
  restored
}

fn look_over(restored: Book) {
  claim succeeds == is_as_the_page_keeps_it(restored)

  for id, run in restored.runs {
    if restored.runs.any((other, logged) => other != id and book.are_clashing(logged, run)) {
      name = restored.activity(run.activity).name
      fail Flaw { message: "That backup logs {name} twice at {run.span.full_text()}." }
    }
  }

  var minutes = Set<Minute>()
  for done, reading in restored.readings {
    invariant every minute: Minute {
      minutes.has(minute) == any i in 0..done { restored.readings[i].at == minute }
    }

    if minutes.has(reading.at) {
      when = "{clock.date_text(reading.at)}, {clock.time_text(reading.at)}"
      fail Flaw { message: "That backup has two wind readings for {when}." }
    }

    minutes.add(reading.at)
  }

  for position, case in restored.cases {
    if case.report.window.minutes() >= clock.day {
      fail Flaw { message: "That backup gives report {position + 1} a window of a day or more." }
    }
  }
}
