// The fields for a rough time, which show the window that it comes to.
import time
import ../rules/clock { Span }
import ../rules/rough_time { Margin, PartOfDay, RoughTime }
import ../today

pub table Wording | label: Str {
  around          | "Around a time"
  during          | "Part of the day"
  between         | "Between two times"
}

// Each wording keeps what was entered for it while another is tried.
pub data When {
  date: time.Date?,
  wording: Wording = :around,
  at: time.TimeOfDay? = none,
  margin: Margin = :rough,
  part: PartOfDay = :evening,
  start: time.TimeOfDay? = none,
  end: time.TimeOfDay? = none,
}

pub fn When.describing(window: Span) -> When {
  (date, rough) = rough_time.describing(window)
  match rough {
    :around(at, margin) => When { date, wording: :around, at, margin }
    :during(part) => When { date, wording: :during, part }
    :between(start, end) => When { date, wording: :between, start, end }
  }
}

pub fn When.window(self) -> Span? {
  rough: RoughTime = match @wording {
    :around => :around(try @at, @margin)
    :during => :during(@part)
    :between => :between(try @start, try @end)
  }

  rough.window(try @date)
}

pub view WhenFields(edit when: When) {
  var opened_at = today.now()

  <fieldset class="choices">
    <legend>"When did they hear it?"</legend>
    for wording in Wording.all {
      <label>
        <input
          type="radio"
          name="wording"
          checked={@when.wording == wording}
          on.change={@when.wording = wording}
        />
        {wording.label}
      </label>
    }
  </fieldset>
  <div class="fields">
    <label>"Date" <input type="date" value={edit @when.date}/></label>
    match @when.wording {
      :around => {
        <label>"Time" <input type="time" value={edit @when.at}/></label>
        <label>
          "Give or take"
          <select value={edit @when.margin}>
            for margin in Margin.all { <option value={margin.name}>{margin.label}</option> }
          </select>
        </label>
      }
      :during => {
        <label>
          "Which part"
          <select value={edit @when.part}>
            for part in PartOfDay.all { <option value={part.name}>{part.label}</option> }
          </select>
        </label>
      }
      :between => {
        <label>"From" <input type="time" value={edit @when.start}/></label>
        <label>"Until" <input type="time" value={edit @when.end}/></label>
      }
    }
  </div>
  <p class="preview" role="status">
    if @when.window() is some(window) {
      "Window: {window.full_text()}."
      if window.from > @opened_at {
        <strong class="warning">" That's still to come, so check the date."</strong>
      }
    } else {
      "Only what ran in this window will be proposed, so be generous."
    }
  </p>
}
