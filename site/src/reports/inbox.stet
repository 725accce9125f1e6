// The list of every report. It has no filter, so nothing can hide an unexplained one.
import icons { Icon }
import ../desk
import ../rules/clock
import ../rules/replies
import ../rules/standing { Standing }
import ../sound_icon { SoundIcon }

table when_empty(standing: Standing) -> Str {
  :unexplained => "Nothing is unexplained."
  :to_review   => "Nothing is waiting for you."
  :paired      => "Nothing is paired yet."
}

pub fn newest_first(standing: Standing) -> List<Size> {
  desk.piles.of(standing).sorted_by(it => -desk.book.cases[it].report.window.from)
}

pub view Inbox(open: Size?) {
  <nav class="inbox" aria-label="All reports">
    for standing in Standing.all {
      positions = newest_first(standing)
      <section class="is-{standing.name}">
        <h2>{standing.label}<span>{positions.size}</span></h2>
        if positions.is_empty() { <p class="muted">{when_empty(standing)}</p> }
        for position in positions { <Entry position={position} is_open={open == position}/> }
      </section>
    }
  </nav>
}

view Entry(position: Size, is_open: Bool) {
  case = desk.book.cases.get(position) else return
  report = case.report

  <a class="entry" href="?report={position + 1}" aria-current={if is_open { "true" }}>
    <span class="sound"><SoundIcon sound={report.sound}/></span>
    <strong>{desk.book.home(report.home).resident}</strong>
    match replies.progress(desk.book, case) {
      :unanswered => {}
      :answered => <span class="progress"><Icon name={icons.check}/>"Replied"</span>
      :outdated => <span class="progress due">"Follow up"</span>
    }
    <small>
      "{report.sound.label} · {clock.day_text(report.window.from)}, {report.window.times_text()}"
    </small>
  </a>
}
