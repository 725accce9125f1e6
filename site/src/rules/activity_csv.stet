// The table of how often each activity drew complaints, as a file.
import csv
import ./figures { Figures }
import ./period { Period }
import ./tally { Tally }

// Each activity is given by its name and its tally. The file goes on past them, so that it accounts
// for all of the period's reports.
pub fn text(activities: [(Text, Tally)], totals: Figures, period: Period) -> Text {
  var out = csv.Writer.for_people(',')
  out.write_row(["Activity", "Runs", "Hours running", "Events", "Share of runs", "Reports"])
  for (name, counts) in activities {
    hours = (F64(counts.minutes) / 60.0).to_fixed(1)
    share = counts.share_text(period)
    out.write_row([name, "{counts.runs}", hours, "{counts.events}", share, "{counts.reports}"])
  }

  piles = totals.piles
  out.write_row(["Unexplained", "", "", "{totals.mysteries}", "", "{piles.unexplained.size}"])
  out.write_row(["Still to review", "", "", "", "", "{piles.to_review.size}"])
  out.write_row(["Total", "", "", "{totals.events()}", "", "{totals.reports}"])
  out.take_text()
}
