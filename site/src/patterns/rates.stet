// The table of how often each activity drew complaints.
import fields
import icons { Icon }
import extra/data_table { column }
import ../desk
import ../rules/activity_csv
import ../rules/clock
import ../rules/tally { Tally }
import ./chosen
import ./downloads

pub data Rate { id: Int, name: Text, share: F64?, counts: Tally }
pub Rate is fields.Fields

fn all_rates() -> List<Rate> {
  desk.book.activities.map((id, activity) => {
    counts = tally.of(desk.book, id, chosen.period)
    Rate { id: Int(id), name: activity.name, share: counts.share(), counts }
  })
}

pub view Rates() {
  live columns = [
    column("name", "Activity", width: 240, cell_class: "wrap"),
    column("share", "Share of its runs", width: 280),
    column("counts.events", "Runs with complaints", width: 200),
    column("counts.runs", "All runs"),
    column("counts.minutes", "Time running"),
    column("counts.reports", "Reports"),
  ]
  live rates = all_rates()
  live table =
    data_table.table(@rates, rate => "{rate.id}", @columns, default_sort: "-share", is_paged: false)

  <section class="sheet-of-paper rates">
    <header class="row">
      <h2>"How often each activity drew complaints"</h2>
      <button class="end" on.click={download(@table.matching_rows())}>
        <Icon name={icons.download}/>"Download CSV"
      </button>
    </header>
    <data_table.Table
      table={@table}
      label="Complaints by activity"
      empty="There are no activities yet."
      style.max-height="200rem"
    >
      view cell(rate, field) {
        match field {
          "share" => <Share counts={rate.counts}/>
          "counts.minutes" => if rate.counts.minutes == 0 {
            "–"
          } else {
            {clock.length_text(rate.counts.minutes)}
          }
          else => "{@table.cell_text(rate, field)}"
        }
      }
    </data_table.Table>
    <p class="muted account">
      "This table has {@rates.sum(rate => rate.counts.reports)} of {chosen.figures.reports.with_noun("report", "reports")}. "
      "That leaves {chosen.figures.piles.unexplained.size} unexplained and {chosen.figures.piles.to_review.size} to review. "
      "A run is one line of the log, and counts once however many people report it."
    </p>
  </section>
}

view Share(counts: Tally) {
  <span class="share">
    <span class="track"><span style.width="{100.0 * (counts.share() else 0.0)}%"></span></span>
    <b>{counts.share_text(chosen.period)}</b>
  </span>
}

// The file lists the activities in the order that the table is showing.
fn download(rates: [Rate]) {
  activities = rates.map(rate => (copy rate.name, rate.counts))
  text = activity_csv.text(activities, chosen.figures, chosen.period)
  downloads.offer_csv("complaints-by-activity", text)
}
