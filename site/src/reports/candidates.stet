// A report's candidates in order, each with the working behind its score.
import ../rules/ranking { Candidate }
import ../rules/reasons
import ../rules/records { Case, Report }

pub view Candidates(case: Case, candidates: [Candidate]) {
  <div class="candidates">
    if candidates.is_empty() {
      <p class="muted">"The log has nothing running in this window."</p>
    }
    for index, candidate in candidates {
      if candidates.find_where(it => it.likeness == :different) == index {
        <h4 class="divider">"Running too, but doesn't sound like it"</h4>
      }
      <Card case={case} candidate={candidate} rank={index + 1}/>
    }
  </div>
}

view Card(case: Case, candidate: Candidate, rank: Int) {
  <article class="candidate">
    <header>
      <span class="rank">{rank}</span>
      <div>
        <h4>{candidate.activity.name}</h4>
        <small>{candidate.run.span.full_text()}</small>
        if not candidate.run.note.is_empty() { <small>{candidate.run.note}</small> }
      </div>
      <p class="score"><b>{candidate.points.score()}</b><small>"of 100"</small></p>
    </header>
    <Working candidate={candidate} report={case.report}/>
  </article>
}

view Working(candidate: Candidate, report: Report) {
  points = candidate.points

  <dl class="working">
    <Reason label="Time" text={reasons.for_time(candidate, report)} points={points.time}/>
    <Reason label="Sound" text={reasons.for_sound(candidate, report)} points={points.sound}/>
    <Reason label="Distance" text={reasons.for_distance(candidate)} points={points.distance}/>
    <Reason label="Wind" text={reasons.for_wind(candidate)} points={-points.lost_to_wind}/>
  </dl>
}

view Reason(label: Str, text: Str, points: Int) {
  <dt>{label}</dt>
  <dd class="reason">{text}</dd>
  <dd class="points" class.lost={points < 0}>
    if points > 0 { "+{points}" } else if points < 0 { "−{-points}" } else { "0" }
  </dd>
}
