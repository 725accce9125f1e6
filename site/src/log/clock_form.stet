// Moves the runs that a crew logged while its clock was wrong.
import time
import widgets/toasts
import ../desk
import ../desk/changes
import ../form_dialog { FormDialog }
import ../forms { refuse }
import ../rules/correction { Correction, Minutes, Stretch, Way }
import ../rules/period { Dates }
import ../rules/records { ActivityId, Run, RunId }

fn stretch_of(activity: ActivityId?, first: time.Date?, last: time.Date?) -> Stretch? {
  Stretch { activity: try activity, dates: Dates.given(first, last) catch _ { return none } }
}

fn runs_in(stretch: Stretch?, runs: Map<RunId, Run>) -> Map<RunId, Run> {
  runs.filter((_, run) => stretch is some(chosen) and chosen.has(run))
}

fn read_minutes(text: Str) -> Minutes? { Minutes.of(try text.trim().to_int()) }

pub view ClockForm(on.close) {
  var activity: ActivityId? = none
  var first: time.Date? = none
  var last: time.Date? = none
  var minutes = ""
  var way: Way? = none
  var log_when_opened = copy desk.book.runs
  live form = forms.state(on.close: on.close())
  live stretch = stretch_of(@activity, @first, @last)
  live moving = runs_in(@stretch, desk.book.runs)

  // If another tab has corrected these runs meanwhile, saving here would move them twice.
  live is_outdated = @moving != runs_in(@stretch, @log_when_opened)

  fn save() {
    chosen = @activity else refuse("Choose the activity.")
    dates = Dates.given(@first, @last) catch bad { refuse(bad.message) }
    amount = read_minutes(@minutes) else refuse("Give the minutes as a whole number from 1 to 720.")
    direction = @way else refuse("Choose Earlier or Later.")
    wanted = Correction {
      stretch: Stretch { activity: chosen, dates },
      minutes: amount,
      way: direction,
    }

    count = @moving.size
    changes.make_noting_lost_pairings(book => book.correct_clock(wanted)) catch refusal {
      obstacle = desk.book.run_in_the_way(wanted) else refuse(refusal.message)
      refuse("{refusal.message} That one is logged for {obstacle.span.full_text()}.")
    }

    how_far = "{amount.with_noun("minute", "minutes")} {direction.name}"
    toasts.show("Moved {count.with_noun("run", "runs")} {how_far}.", kind: :success)
  }

  <FormDialog
    title="Correct a clock"
    form={@form}
    is_outdated={@is_outdated}
    on.save={@form.submit(save)}
  >
    <label>
      "Activity"
      <select value={edit @activity}>
        <option value="">"Choose an activity"</option>
        for known, work in desk.book.activities { <option value="{known}">{work.name}</option> }
      </select>
    </label>
    <div class="fields">
      <label>"First date" <input type="date" value={edit @first}/></label>
      <label>"Last date" <input type="date" value={edit @last}/></label>
      <label>"Minutes" <input inputmode="numeric" value={edit @minutes}/></label>
    </div>
    <fieldset class="choices">
      <legend>"Which way should the runs move?"</legend>
      for choice in Way.all {
        <label>
          <input type="radio" name="way" checked={@way == choice} on.change={@way = choice}/>
          {choice.label}
        </label>
      }
    </fieldset>
    <p class="preview" role="status">
      if @stretch is none {
        "Every run of the activity that begins on these dates, both included, moves at both ends."
      } else {
        <strong>"{@moving.size.with_noun("run", "runs")} will move."</strong>
      }
    </p>
  </FormDialog>
}
