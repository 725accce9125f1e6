// Adds a wind reading, or edits one.
import time
import ../desk
import ../desk/changes
import ../form_dialog { RecordDialog }
import ../forms { refuse }
import ../rules/clock { Minute }
import ../rules/compass
import ../rules/wind { Reading, Wind }
import ../today

pub view ReadingForm(original: Reading? = none, on.close) {
  var date: time.Date? = clock.date_of(original?.at else today.now())
  var of_day = original.map(reading => clock.time_of(reading.at))
  var direction = original.map(reading => "{reading.wind.from}") else ""
  var km_an_hour = original.map(reading => "{reading.wind.speed}") else ""
  live form = forms.state(on.close: on.close())

  fn save() {
    (some(day), some(at)) = (@date, @of_day) else refuse("Give a date and a time.")
    from =
      compass.read_bearing(@direction.trim()) else refuse("Give degrees, or a point such as NW.")
    speed = wind.read_speed(@km_an_hour.trim()) else refuse("Give a speed from 0 to 500 km/h.")
    store(original?.at, Reading { at: clock.minute_at(day, at), wind: Wind { from, speed } })
  }

  <RecordDialog
    title="Wind reading"
    form={@form}
    record={desk.book.readings.first_where(it => it.at == original?.at)}
    on.save={@form.submit(save)}
  >
    <div class="fields">
      <label>"Date" <input type="date" value={edit @date}/></label>
      <label>"Time" <input type="time" value={edit @of_day}/></label>
      <label>"Blowing from" <input placeholder="315 or NW" value={edit @direction}/></label>
      <label>"Speed in km/h" <input inputmode="decimal" value={edit @km_an_hour}/></label>
    </div>
    view buttons() {
      if original is some(known) {
        <button type="button" class="danger" on.click={@form.submit(() => remove(known.at))}>
          "Remove"
        </button>
      }
    }
  </RecordDialog>
}

fn store(at: Minute?, reading: Reading) {
  changes.make_or_fail(book => book.save_reading(at, reading))
}

fn remove(at: Minute) { changes.make_or_fail(book => book.remove_reading(at)) }
