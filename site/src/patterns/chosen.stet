// The period that Patterns is showing. It's kept in the address and not in the book, so that it
// outlasts a reload and leaves the other screens alone.
import router
import time
import ../desk
import ../rules/figures { Figures }
import ../rules/period { Period }

pub live period = in_address() else :whole_book
pub live figures = figures_for(@period)

fn in_address() -> Period? {
  first = try time.Date.parse(try router.query("first"))
  Period.between(first, try time.Date.parse(try router.query("last")))
}

pub fn choose(next: Period) {
  match next {
    :whole_book => router.replace("?screen=patterns")
    :dates(dates) => router.replace("?screen=patterns&first={dates.first}&last={dates.last}")
  }
}

pub fn figures_for(asked: Period) -> Figures {
  figures.of(desk.book, desk.piles, desk.traced, desk.mysteries, asked)
}
