// A correction to a crew's clock: which runs it's about, and where it puts each of them.
import ./clock { Span }
import ./period { Dates }
import ./records { ActivityId, Run }

pub type Minutes = Int where 1 <= it <= 720

pub table Way | label: Str {
  earlier     | "Earlier"
  later       | "Later"
}

// The runs of one activity that begin on these dates.
pub data Stretch { activity: ActivityId, dates: Dates }

pub data Correction { stretch: Stretch, minutes: Minutes, way: Way }

pub fn Stretch.has(self, run: Run) -> Bool {
  // That's from the midnight that begins the first date, until the one that ends the last.
  spec start = @dates.first.day_number() * 24 * 60
  spec end = (@dates.last.day_number() + 1) * 24 * 60
  claim result == (run.activity == @activity and start <= run.span.from < end)

  run.activity == @activity and @dates.first <= clock.date_of(run.span.from) <= @dates.last
}

// This is none if the run would leave the calendar.
pub fn Correction.moved(self, run: Run) -> Run? {
  spec forward = if @way == :later { Int(@minutes) } else { 0 - @minutes }
  spec from = run.span.from + forward
  spec to = run.span.to + forward
  claim (result is none) == (from < -719_528 * 24 * 60 or to >= 2_932_897 * 24 * 60)
  claim if result is some(now) {
    now.span.from == from and now.span.to == to and now == Run { ..run, span: now.span }
  }

  shift = if @way == :earlier { -@minutes } else { @minutes }
  Run { ..run, span: try Span.between(run.span.from + shift, run.span.to + shift) }
}
