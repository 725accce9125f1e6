import ./clock { Span }
import ./helpers { at, span }
import ./quarry { ann, blasting, dozer, heard }
import ./records { Letter, Report, Run, RunId }
import ./replies
import ./wind { Reading, Wind }

test "a backup with two readings for a minute, or a window of a day, says which" {
  var kept = quarry.new_book()
  wind = Wind { from: 90, speed: 8 }
  kept.add_readings([Reading { at: at(9, "10:00"), wind }, Reading { at: at(9, "11:00"), wind }])
  kept.add_report(heard(ann, :hum, span(5, "01:00", "00:59")))
  text = json.encode(kept)
  expect restore(text) == kept
  expect restore(text.replace("{at(9, "11:00")}", "{at(9, "10:00")}")) fails Flaw {
    message: "That backup has two wind readings for Wed 9 Dec 2026, 10 am.",
  }

  expect restore(text.replace("{at(6, "00:59")}", "{at(6, "01:00")}")) fails Flaw {
    message: "That backup gives report 1 a window of a day or more.",
  }
}

test "a book from before follow-ups could be waived still opens, and comes back with a waiver" {
  earlier = `{"site":"","liaison":"","homes":[[1,{"resident":"Ann","address":"","place":`
    + `{"bearing":180,"metres":3000}}]],"activities":[],"runs":[],"readings":[],"cases":[{"report":`
    + `{"home":1,"window":{"from":29940540,"to":29940600},"sound":"hum","words":""},"rejected":[],`
    + `"sent":[{"text":"Hi","facts":"Old"}]}],"next_id":2}`
  var kept = restore(earlier)
  expect replies.progress(kept, kept.cases[0]) == :outdated
  kept.waive_follow_up(0, replies.draft(kept, kept.cases[0]).facts)
  restored = restore(json.encode(kept))
  expect replies.progress(restored, restored.cases[0]) == :answered
}

type Few = Int where 0 <= it < 4

type Change =
  | log_run(edited: Few?, is_blast: Bool, start: Few, length: Few)
  | remove_run(Few)
  | save_reading(edited: Few?, minute: Few)
  | import_readings(List<Few>)
  | report(start: Few, end: Few, words: Text)
  | confirm(position: Few, run: Few)
  | reject(position: Few, run: Few)
  | send(position: Few, text: Text)
  | waive(position: Few, facts: Text)

fn minute(offset: Few) -> Minute { at(9, "00:00") + offset }

fn reading(offset: Few) -> Reading {
  Reading { at: minute(offset), wind: Wind { from: 0, speed: 9 } }
}

fn run_id(index: Few) -> RunId { RunId(Int(quarry.second_blast) + index) }

fn make(edit kept: Book, change: Change) {
  match change {
    :log_run(edited, is_blast, start, length) => {
      ran = Span { from: minute(start), to: minute(start) + length }
      kept.save_run(edited.map(run_id), Run {
        activity: if is_blast { blasting } else { dozer },
        span: ran,
      })
    }
    :remove_run(index) => kept.remove_run(run_id(index))
    :save_reading(edited, offset) => kept.save_reading(edited.map(minute), reading(offset))
    :import_readings(offsets) => kept.add_readings(offsets.map(reading))
    :report(start, end, words) => {
      window = span(9, "00:0{start}", "00:0{end}")
      kept.add_report(Report { ..heard(ann, :hum, window), words })
    }
    :confirm(position, run) => kept.confirm(position, run_id(run))
    :reject(position, run) => kept.reject(position, run_id(run))
    :send(position, text) => kept.mark_sent(position, Letter { text, facts: text })
    :waive(position, facts) => kept.waive_follow_up(position, facts)
  }
}

test "any book that the page makes comes back whole from its backup" (changes: List<Change>) {
  var kept = quarry.new_book()
  for change in changes {
    make(edit kept, change) catch book.Refusal(_) { continue }
  }

  expect restore(json.encode(kept)) == kept
}

test "a book from before runs kept their earlier times still opens, and keeps them from then on" {
  earlier = `{"site":"","liaison":"","homes":[],"activities":[[1,{"name":"Blast","place":`
    + `{"bearing":0,"metres":1000},"sounds":["thump"],"reach":9000}]],"runs":[[2,{"activity":1,`
    + `"span":{"from":29940540,"to":29940540},"note":""}]],"readings":[],"cases":[],"next_id":3}`
  var kept = restore(earlier)
  was = copy kept.run(RunId(2))
  kept.save_run(RunId(2), Run { ..was, span: span(9, "12:00", "12:00") })
  text = json.encode(kept)
  expect restore(text).earlier_timings.keys() == [(RunId(2), was.timing())]

  // Earlier times that belong to no run would keep a line out for good.
  expect restore(text.replace(`"earlier_timings":[[2,`, `"earlier_timings":[[1,`)) fails Flaw { .. }
}
