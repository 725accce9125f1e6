// A report's candidates in order, each with the working behind its score.
import icons { Icon }
import ../desk
import ../desk/changes
import ../rules/ranking { Candidate }
import ../rules/reasons
import ../rules/records { Case, Report, RunId }

// The class that colours a candidate, wherever it's drawn.
pub fn mark(case: Case, candidate: Candidate) -> Literal {
  match case.decision_on(candidate.id) {
    :confirmed => "mark-confirmed"
    :rejected => "mark-rejected"
    :undecided => if candidate.likeness == :different { "mark-unlike" } else { "mark-lead" }
  }
}

pub view Candidates(
  position: Size,
  case: Case,
  candidates: [Candidate],
  studied: RunId,
  on.study: RunId,
) {
  <div class="candidates">
    for index, candidate in candidates {
      if candidates.find_where(it => it.likeness == :different) == index {
        <h4 class="divider">"Running too, but doesn't sound like it"</h4>
      }
      <Card
        position={position}
        case={case}
        candidate={candidate}
        rank={index + 1}
        is_studied={studied == candidate.id}
        on.study={on.study(candidate.id)}
      />
    }
  </div>
}

view Card(position: Size, case: Case, candidate: Candidate, rank: Int, is_studied: Bool, on.study) {
  <article
    class="candidate {mark(case, candidate)}"
    class.studied={is_studied}
    on.pointerenter={on.study()}
    on.focusin={on.study()}
  >
    <header>
      <span class="rank">{rank}</span>
      <div>
        <h4>{candidate.activity.name}</h4>
        <small>{candidate.run.span.full_text()}</small>
        if not candidate.run.note.is_empty() { <small>{candidate.run.note}</small> }
      </div>
      <p class="score"><b>{candidate.points.score()}</b><small>"of 100"</small></p>
    </header>
    <Working candidate={candidate} report={case.report}/>
    <Verdict position={position} case={case} candidate={candidate} rank={rank}/>
  </article>
}

view Working(candidate: Candidate, report: Report) {
  points = candidate.points

  <dl class="working">
    <Reason label="Time" text={reasons.for_time(candidate, report)} points={points.time}/>
    <Reason label="Sound" text={reasons.for_sound(candidate, report)} points={points.sound}/>
    <Reason label="Distance" text={reasons.for_distance(candidate)} points={points.distance}/>
    <Reason label="Wind" text={reasons.for_wind(candidate)} points={-points.lost_to_wind}/>
  </dl>
}

view Reason(label: Str, text: Str, points: Int) {
  <dt>{label}</dt>
  <dd class="reason">{text}</dd>
  <dd class="points" class.lost={points < 0}>
    if points > 0 { "+{points}" } else if points < 0 { "−{-points}" } else { "0" }
  </dd>
}

// "Take back" is at the far end of the row, where the second half of a double click can't hit it.
view Verdict(position: Size, case: Case, candidate: Candidate, rank: Int) {
  id = candidate.id
  name = "{rank}, {candidate.activity.name}"
  decision = case.decision_on(id)
  others = desk.book.cases.count(other => other.confirmed == id) - Int(decision == :confirmed)

  if others > 0 {
    <p class="shared">
      <Icon name={icons.users}/>
      "Paired with {others.with_noun("other report", "other reports")}. This run counts as one event."
    </p>
  }
  <footer class="row" tabindex="-1">
    if decision == :undecided {
      <button
        class="small"
        class.primary={rank == 1 and case.confirmed is none and candidate.likeness != :different}
        aria-label="Confirm {name}"
        on.click={changes.make_or_warn(book => book.confirm(position, id))}
      >
        <Icon name={icons.check}/>"Confirm"
      </button>
      <button
        class="small"
        aria-label="Reject {name}"
        on.click={changes.make_or_warn(book => book.reject(position, id))}
      >
        <Icon name={icons.x}/>"Reject"
      </button>
    } else {
      <strong class="verdict">
        if decision == :confirmed { "Confirmed as the source" } else { "Rejected" }
      </strong>
      <button
        class="small ghost end"
        aria-label="Take back {name}"
        on.click={changes.make_or_warn(book => book.reconsider(position, id))}
      >
        "Take back"
      </button>
    }
  </footer>
}
