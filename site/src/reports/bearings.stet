// The bearing diagram: each candidate as it lies from the home, and the wind between them.
import ../dial { Dial, House }
import ../plotting { Point, Scale }
import ../rules/compass
import ../rules/ranking { Candidate }
import ../rules/records { Case, RunId }
import ../rules/wind { Wind }
import ./candidates { mark }

// The wind can differ from one candidate to the next, so it's drawn for the one that's `studied`.
pub view Bearings(case: Case, ranked: [Candidate], studied: Candidate, on.study: RunId) {
  scale = Scale.fitting(ranked.map(candidate => candidate.from_home))

  // What's drawn later lies on top, so this goes from the worst to the best, and then the studied.
  layers = List
    .filled_by(ranked.size, index => index)
    .sorted_by(index => (ranked[index].id == studied.id, -index))

  <figure class="bearings">
    <svg viewBox="-200 -200 400 400" role="img" aria-label="Bearings from the home">
      <Dial scale={scale}/>
      if studied.reading is some(reading) and not reading.wind.is_calm() {
        <WindArrows blowing={reading.wind}/>
      }
      for candidate in ranked {
        at = scale.point(candidate.from_home)
        <line
          class="path {mark(case, candidate)}"
          class.studied={studied.id == candidate.id}
          x1={at.x}
          y1={at.y}
        />
      }
      <House at={Point { x: 0.0, y: 0.0 }}/>
      for index in layers if not is_covered(ranked[index], ranked, studied) {
        candidate = ranked[index]
        at = scale.point(candidate.from_home)
        <g class="source {mark(case, candidate)}" on.pointerenter={on.study(candidate.id)}>
          if studied.id == candidate.id {
            for ripple in [19, 27, 35] {
              <circle class="ripple" cx={at.x} cy={at.y} r={ripple}/>
            }
          }
          <circle class="dot" cx={at.x} cy={at.y} r="12"/>
          <text x={at.x} y={at.y}>{index + 1}</text>
        </g>
      }
    </svg>
    <figcaption>{caption(studied)}</figcaption>
  </figure>
}

// Runs of one activity share a spot, which goes to the one that's studied, or else to the best.
fn is_covered(candidate: Candidate, ranked: [Candidate], studied: Candidate) -> Bool {
  activity = candidate.run.activity
  if studied.run.activity == activity { return studied.id != candidate.id }
  ranked.first_where(other => other.run.activity == activity)?.id != candidate.id
}

fn caption(candidate: Candidate) -> Text {
  lies = candidate.from_home
  start =
    "{candidate.activity.name} is {compass.km_text(lies.metres)} from the home, at {lies.bearing}°."
  reading = candidate.reading else return "{start} The log has no wind reading for that time."
  effect = match reading.wind.effect(lies.bearing) {
    :calm => return "{start} The air was calm."
    :towards => "carried its sound towards the home"
    :across => "blew across the sound's path, which lowers its score a little"
    :away => "blew its sound away from the home, which lowers its score but doesn't rule it out"
  }

  "{start} A wind of {reading.wind.summary()} {effect}."
}

// The arrows are drawn for a northerly, pointing down the page, and then turned.
view WindArrows(blowing: Wind) {
  length = 14 + min(blowing.speed, 30)

  <g class="wind" transform="rotate({blowing.from})">
    for x in -120..=120 by 60 {
      for y in -120..=120 by 80 if x * x + y * y < 140 * 140 {
        <path d="M{x} {y - length / 2}v{length}m-4 -6l4 6l4 -6"/>
      }
    }
  </g>
}
