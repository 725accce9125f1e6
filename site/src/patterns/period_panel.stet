// Names the period that's showing, gives its register, and lets her choose another.
import icons { Icon }
import time
import ../desk
import ../forms { refuse }
import ../rules/period { Dates, Period }
import ../rules/register
import ./chosen
import ./downloads

pub view PeriodPanel() {
  <section class="sheet-of-paper period">
    <header class="row">
      <h2>{chosen.period.title()}</h2>
      <button class="end" on.click={download_register()}>
        <Icon name={icons.download}/>"Download register"
      </button>
    </header>
    <p class="muted" role="status">{left_out()}</p>
    <DatesForm/>
  </section>
}

// A period mustn't hide that there are unexplained reports elsewhere.
fn left_out() -> Text {
  if chosen.period == :whole_book { return "Every report is counted." }
  outside = desk.book.cases.size - chosen.figures.reports
  unexplained = desk.piles.unexplained.size - chosen.figures.piles.unexplained.size
  "{outside.with_noun("report is", "reports are")} outside the period, {unexplained} of them unexplained."
}

fn download_register() {
  text = register.csv_text(register.lines(desk.book, desk.mysteries, chosen.period))
  downloads.offer_csv("complaints-register", text)
}

view DatesForm() {
  var first: time.Date? = none
  var last: time.Date? = none
  live form = forms.state()

  // A key would do this too, but would take the focus away each time that she chose a period.
  task follow_the_period {
    restart on chosen.period

    fill_in(chosen.period)
  }

  fn fill_in(period: Period) {
    @form.clear_problem()
    match period {
      :whole_book => (@first, @last) = (none, none)
      :dates(dates) => (@first, @last) = (dates.first, dates.last)
    }
  }

  fn show_dates() {
    show(:dates(Dates.given(@first, @last) catch bad { refuse(bad.message) }))
  }

  fn show(period: Period) {
    fill_in(period)
    chosen.choose(period)
  }

  <form on.submit={@form.submit(show_dates)}>
    <div class="fields">
      <label>"First date" <input type="date" value={edit @first}/></label>
      <label>"Last date" <input type="date" value={edit @last}/></label>
    </div>
    if not @form.problem.is_empty() { <p class="alert danger" role="alert">{@form.problem}</p> }
    <div class="row">
      <button class="primary">"Show period"</button>
      <button type="button" on.click={show(:whole_book)}>"Whole book"</button>
    </div>
  </form>
}
