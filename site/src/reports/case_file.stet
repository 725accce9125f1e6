// One report: what was said, what could have caused it, and why.
import icons { Icon }
import ../desk
import ../rules/ranking
import ../rules/records { Case, RunId }
import ../rules/standing
import ./bearings { Bearings }
import ./candidates { Candidates }
import ./timeline { Timeline }

pub view CaseFile(position: Size, case: Case) {
  var pointed_at: RunId? = none
  live ranked = ranking.candidates(desk.book, case.report)
  live stands = standing.of(desk.book, case)
  live studied =
    @ranked.min_by(it => (it.id != @pointed_at, it.id != case.confirmed, case.rejected.has(it.id)))

  home = desk.book.home(case.report.home)

  <article class="case sheet-of-paper is-{@stands.name}">
    <header>
      <a class="back" href="/"><Icon name={icons.arrow_left}/>"All reports"</a>
      <p class="row muted"><span class="standing">{@stands.label}</span>"Report {position + 1}"</p>
      <h2>"{home.resident} heard {case.report.sound.in_a_sentence}"</h2>
      <p class="facts">
        <span><Icon name={icons.clock}/>{case.report.window.full_text()}</span>
        if not home.address.is_empty() { <span><Icon name={icons.house}/>{home.address}</span> }
      </p>
      if not case.report.words.is_empty() { <blockquote>"“{case.report.words}”"</blockquote> }
    </header>
    <div class="evidence">
      <section class="drawings">
        <h3>"As it lies from the home"</h3>
        <Bearings case={case} ranked={@ranked} studied={@studied} on.study={@pointed_at = value}/>
        <Timeline case={case} ranked={@ranked} studied={@studied?.id}/>
      </section>
      <section>
        <h3>"Possible sources"</h3>
        <Candidates
          position={position}
          case={case}
          candidates={@ranked}
          studied={@studied?.id}
          on.study={@pointed_at = value}
        />
      </section>
    </div>
  </article>
}
