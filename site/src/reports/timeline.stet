// A report's window, with each candidate's run laid across it.
import ../rules/clock { Span, hour }
import ../rules/ranking { Candidate }
import ../rules/records { Case, RunId }
import ./candidates { mark }

// The stretch of time that's drawn, and the minutes between its labels.
type Axis { from: Int, to: Int, step: Int }

fn Axis.around(window: Span) -> Axis {
  step = (window.minutes() / (3 * hour) + 1) * hour
  Axis {
    from: (window.from.floor_div(step) - 1) * step,
    to: (window.to.ceil_div(step) + 1) * step,
    step,
  }
}

fn Axis.percent(self, minute: Int) -> F64 {
  (100.0 * F64(minute.clamp(@from, @to) - @from) / F64(@to - @from)).round_to(1)
}

pub view Timeline(case: Case, ranked: [Candidate], studied: RunId) {
  axis = Axis.around(case.report.window)
  height = 26 + 22 * ranked.size

  <svg class="timeline" height={height + 20} role="img" aria-label="When each candidate ran">
    for minute in axis.from..=axis.to by axis.step {
      <line x1="{axis.percent(minute)}%" x2="{axis.percent(minute)}%" y1="18" y2={height + 3}/>
      <text class="hour" x="{axis.percent(minute)}%" y={height + 16}>
        {clock.time_text(minute)}
      </text>
    }
    <g class="window">
      <Bar axis={axis} span={case.report.window} top={18} height={height - 18}/>
      <text x="{axis.percent((case.report.window.from + case.report.window.to) / 2)}%" y="11">
        "When it was heard"
      </text>
    </g>
    for index, candidate in ranked {
      top = 26 + 22 * index
      <g class="run {mark(case, candidate)}" class.studied={studied == candidate.id}>
        <text x="-12" y={top + 11}>{index + 1}</text>
        <Bar axis={axis} span={candidate.run.span} top={top} height={12}/>
      </g>
    }
  </svg>
}

// A blast takes no time, so a bar has a least width.
view Bar(axis: Axis, span: Span, top: Int, height: Int) {
  left = axis.percent(span.from)
  width = max(axis.percent(span.to) - left, 1.0).round_to(1)

  <rect x="{left}%" width="{width}%" y={top} height={height} rx="3"/>
}
