// One report: what was said, what could have caused it, and the reply.
import icons { Icon }
import widgets/tabs
import ../desk
import ../rules/ranking
import ../rules/records { Case, RunId }
import ../rules/standing { Standing }
import ./bearings { Bearings }
import ./candidates { Candidates }
import ./reply { Reply }
import ./report_form { ReportForm }
import ./timeline { Timeline }
import ./unexplained { AlsoHeard, LogStopsShort, NothingLogged }

table Part | label: Str {
  sources  | "Sources"
  reply    | "Reply"
}

pub view CaseFile(position: Size, case: Case) {
  var part = Part.sources
  live stands = standing.of(desk.book, case)

  <article class="case sheet-of-paper is-{@stands.name}">
    <Heading position={position} case={case} stands={@stands}/>
    <div class="parts">
      <tabs.Tabs
        id="case"
        aria-label="This report"
        items={Part.all}
        selected={@part}
        on.select={@part = value}
      >
        view label(item) { {item.label} }
      </tabs.Tabs>
      <p class="next-step" role="status">{next_step(case, @stands)}</p>
    </div>
    if standing.is_waiting_for_log(desk.book, case) { <LogStopsShort/> }
    <tabs.Panel id="case">
      match @part {
        :sources => {
          <Evidence position={position} case={case}/>
          <AlsoHeard position={position}/>
        }
        :reply => <Reply position={position} case={case}/>
      }
    </tabs.Panel>
  </article>
}

fn next_step(case: Case, stands: Standing) -> Text {
  if desk.book.source_of(case) is some(run) {
    return "Paired with {desk.book.activity(run.activity).name}."
  }

  if stands == :to_review {
    return "Confirm the source, or reject those that you rule out."
  }

  "Nothing in the log explains this, so it stays open."
}

view Heading(position: Size, case: Case, stands: Standing) {
  var is_editing = false

  home = desk.book.home(case.report.home)

  if @is_editing {
    <ReportForm position={position} original={case.report} on.close={@is_editing = false}/>
  }

  <header>
    <a class="back" href="?screen=reports"><Icon name={icons.arrow_left}/>"All reports"</a>
    <p class="row muted">
      <span class="standing">{stands.label}</span>
      "Report {position + 1}"
      <button class="small ghost end" on.click={@is_editing = true}>
        <Icon name={icons.pencil}/>"Edit report"
      </button>
    </p>
    <h2>"{home.resident} heard {case.report.sound.in_a_sentence}"</h2>
    <p class="facts">
      <span><Icon name={icons.clock}/>{case.report.window.full_text()}</span>
      if not home.address.is_empty() { <span><Icon name={icons.house}/>{home.address}</span> }
    </p>
    if not case.report.words.is_empty() { <blockquote>"“{case.report.words}”"</blockquote> }
  </header>
}

view Evidence(position: Size, case: Case) {
  var pointed_at: RunId? = none
  live ranked = ranking.candidates(desk.book, case.report)

  // Until she points at one, it's the confirmed source, or else the best that's still standing.
  live studied =
    @ranked.min_by(it => (it.id != @pointed_at, it.id != case.confirmed, case.rejected.has(it.id)))

  if @ranked.is_empty() { <NothingLogged/> }

  shown = @studied else return

  <div class="evidence">
    <section class="drawings">
      <h3 class="sr-only">"Bearings from the home"</h3>
      <Bearings case={case} ranked={@ranked} studied={shown} on.study={@pointed_at = value}/>
      <Timeline case={case} ranked={@ranked} studied={shown.id}/>
    </section>
    <section>
      <h3 class="sr-only">"Possible sources"</h3>
      <Candidates
        position={position}
        case={case}
        candidates={@ranked}
        studied={shown.id}
        on.study={@pointed_at = value}
      />
    </section>
  </div>
}
