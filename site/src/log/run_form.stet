// Logs a run, or edits the one that has this id.
import time
import ../desk
import ../desk/changes
import ../form_dialog { RecordDialog }
import ../forms { refuse }
import ../rules/clock { Minute }
import ../rules/log_times
import ../rules/records { ActivityId, Run, RunId }
import ../today

// When a run ends, if it lasts at least this many minutes.
fn end_after(run: Run?, minutes: Int) -> Minute? {
  span = (try run).span
  if span.minutes() >= minutes { span.to } else { none }
}

pub view RunForm(id: RunId? = none, original: Run? = none, on.close) {
  var activity: ActivityId? = original?.activity
  var date: time.Date? = clock.date_of(original?.span.from else today.now())
  var start = original.map(run => clock.time_of(run.span.from))
  var end = end_after(original, 1).map(minute => clock.time_of(minute))
  var end_date = end_after(original, clock.day).map(minute => clock.date_of(minute))
  var note: Text = original?.note else ""
  live form = forms.state(on.close: on.close())

  fn save() {
    chosen = @activity else refuse("Choose the activity.")
    (some(day), some(from)) = (@date, @start) else refuse("Give a date and a start time.")
    span = log_times.span(day, from, @end, @end_date) catch muddle { refuse(muddle.message) }
    store(id, Run { activity: chosen, span, note: @note.trim() })
  }

  <RecordDialog
    title={if id is none { "New run" } else { "Edit this run" }}
    form={@form}
    record={original}
    on.save={@form.submit(save)}
  >
    <label>
      "What ran?"
      <select value={edit @activity}>
        <option value="">"Choose an activity"</option>
        for known, work in desk.book.activities { <option value="{known}">{work.name}</option> }
      </select>
    </label>
    <div class="fields">
      <label>"Date" <input type="date" value={edit @date}/></label>
      <label>"Start" <input type="time" value={edit @start}/></label>
      <label>"End" <input type="time" value={edit @end}/></label>
      <label>"End date" <input type="date" value={edit @end_date}/></label>
    </div>
    <p class="preview">
      "Leave the end blank for a blast. An end that's earlier than the start is on the next day, "
      "so only a run of a day or more needs an end date. New activities are added on the map."
    </p>
    <label>"Note, if any" <input value={edit @note}/></label>
    view buttons() {
      if id is some(known) {
        <button type="button" class="danger" on.click={@form.submit(() => remove(known))}>
          "Remove"
        </button>
      }
    }
  </RecordDialog>
}

fn store(id: RunId?, run: Run) {
  changes.make_noting_lost_pairings(book => _ = book.save_run(id, run))
}

fn remove(id: RunId) {
  changes.make_noting_lost_pairings(book => book.remove_run(id))
}
