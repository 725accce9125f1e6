// The whole book, a month at a time, whichever period is showing.
import fields
import time
import extra/data_table { column }
import ../desk
import ../rules/figures
import ../rules/period { Period }
import ./chosen

// The total is the row that has no month.
pub data MonthRow {
  title: Text,
  month: time.YearMonth?,
  reports: Int,
  unexplained: Int,
  to_review: Int,
  paired: Int,
  events: Int,
}

pub MonthRow is fields.Fields

fn period_of(month: time.YearMonth?) -> Period { Period.of_month(month else return :whole_book) }

fn row_for(title: Str, month: time.YearMonth?) -> MonthRow {
  counted = chosen.figures_for(period_of(month))
  MonthRow {
    title,
    month,
    reports: counted.reports,
    unexplained: counted.piles.unexplained.size,
    to_review: counted.piles.to_review.size,
    paired: counted.piles.paired.size,
    events: counted.events(),
  }
}

pub view Months() {
  // Sorting would move the total in among the months.
  live columns = [
    column("title", "Month", sortable: false),
    column("reports", "Reports", sortable: false),
    column("unexplained", "Unexplained", sortable: false),
    column("to_review", "To review", sortable: false),
    column("paired", "Paired", sortable: false),
    column("events", "Events", sortable: false),
  ]
  live rows = figures.months(desk.book).map(it => row_for(period.month_text(it), it))
    + [row_for("Total", none)]
  live table = data_table.table(@rows, it => it.title, @columns, is_paged: false)

  <section class="sheet-of-paper months">
    <h2>"Month by month"</h2>
    <data_table.Table table={@table} label="Month by month" cards={false} class="figures">
      // All the rows are drawn, so that the total can stay in view while the months scroll.
      view body() {
        for index in 0..@rows.size {
          row = @table.row_at(index) else continue
          <data_table.TableRow table={@table} index={index} row={row}>
            view cell(shown, field) {
              if field == "title" {
                <MonthButton shown={shown}/>
              } else {
                "{@table.cell_text(shown, field)}"
              }
            }
          </data_table.TableRow>
        }
      }
    </data_table.Table>
  </section>
}

view MonthButton(shown: MonthRow) {
  <button
    class="link row-link"
    aria-current={if period_of(shown.month) == chosen.period { "true" }}
    on.click={chosen.choose(period_of(shown.month))}
  >
    {shown.title}
  </button>
}
