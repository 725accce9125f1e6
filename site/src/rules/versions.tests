import ./helpers { span }
import ./quarry { ann, bo, heard }

fn with_reports(reports: [Report], opening: Int) -> Version {
  var book = quarry.new_book()
  for report in reports { book.add_report(report) }
  Version { book, opening }
}

test "a report that reads differently is an edit in one book, and is lost between two" {
  (hum, thump) =
    (heard(ann, :hum, span(5, "01:00", "02:00")), heard(bo, :thump, span(5, "01:00", "02:00")))
  now = with_reports([hum, hum], 0)
  expect reports_lost(now, with_reports([thump, hum], 0)) == []
  expect reports_lost(now, with_reports([thump, hum], 1)) == [hum]
  expect reports_lost(now, with_reports([thump, hum, hum], 1)) == []
}
